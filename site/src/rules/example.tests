// Settings that aren't standard, for the tests of both the rules and the page.
import ./settings_link

// The standard sizes, with a sheet that stretches most from the wet end: 2.5% to 3.5% from Forming,
// 1.0% to 2.0% from Pressing, and up to 0.5% from Drying.
pub const example_link = "forming-25_35.pressing-10_20.drying-0_5"
pub const example_settings = settings_link.read(example_link).settings
