// These tests cover the saved settings, and how they're kept apart from a link's and another tab's.
import random
import test_tabs { BrowserTab, css, open_tab }
import ./rules/example { example_link }
import ./views/helpers {
  cross_off, heading, measure, save_entries, save_example_settings, says_saved_are_unused,
  suspects_shown, use_saved, warns_of_replacing,
}

with test_tabs

test "a link is judged by its own settings, and the bare address by those last saved" {
  sender = open_tab("/?answers=repeats.2460-20-1")
  save_example_settings(sender)
  tab = open_tab("/", browser: "phone")
  save_entries(tab, [("Smooth roll size, mm", "2796")])

  tab.visit(sender.address())
  expect heading(tab) == "It’s probably the breast roll"
  tab.click("Take one back")
  tab.visit("/?answers=repeats.2843-5-1")
  expect heading(tab) == "It’s probably the smooth roll" and not tab.is_visible("Not standard")

  tab.visit("/")
  expect tab.address() == "/?settings=smooth_roll-2796"
  expect tab.texts(css("#label-smooth_roll span")) == ["2,796 mm round"]
}

test "a standard link stays standard when its answers go, whatever is saved" {
  save_example_settings(open_tab("/"))
  (link, button) = each(
    ("/?answers=repeats", "Start over"),
    ("/?answers=repeats", "Take one back"),
    ("/?strip=1", "Stop practicing"),
  )
  tab = open_tab(link)
  tab.click(button)
  tab.reload()
  expect not tab.is_visible("Not standard") and tab.count(css(".masthead + .notice")) == 0
  expect open_tab("/").address() == "/?settings={example_link}"
}

fn open_with_reground_roll() -> BrowserTab {
  tab = open_tab("/")
  save_entries(tab, [("Smooth roll size, mm", "2796")])
  tab
}

test "after someone else's link, the page says that the saved settings aren't in use" {
  tab = open_with_reground_roll()
  expect not says_saved_are_unused(tab)
  always(() => not says_saved_are_unused(tab), () => tab.visit("/"))

  tab.visit("/?answers=repeats.2830-20-1")
  expect suspects_shown(tab) == ["Dandy roll", "Grooved roll", "Smooth roll"]
  expect says_saved_are_unused(tab)
  tab.click("Start over")
  tab.click("Evenly spaced")
  measure(tab, "2,796")
  expect suspects_shown(tab) == ["Grooved roll"] and says_saved_are_unused(tab)

  tab.click(use_saved)
  expect suspects_shown(tab) == ["Grooved roll", "Smooth roll"] and not says_saved_are_unused(tab)
  expect tab.is_focused(css("#stage"))
  tab.back()
  expect suspects_shown(tab) == ["Grooved roll"] and says_saved_are_unused(tab)
}

test "the form warns that saving on a link would replace the saved settings" {
  tab = open_with_reground_roll()
  tab.visit(each("/?utm_source=x", "/?answers=repeats"))
  expect says_saved_are_unused(tab)
  tab.click("Machine settings")
  expect warns_of_replacing(tab)
  tab.click("Cancel")
  expect open_tab("/").address() == "/?settings=smooth_roll-2796"
}

test "once the saved settings are back in use, a save adds to them" {
  tab = open_with_reground_roll()
  tab.visit("/?answers=repeats")
  tab.click(use_saved)
  tab.click("Machine settings")
  expect not warns_of_replacing(tab)
  tab.type("Drying most stretch, %", "0.5")
  tab.click("Save")
  expect open_tab("/").address() == "/?settings=smooth_roll-2796.drying-0_5"
}

test "using the saved settings keeps the answers, crossings-off, open question and typed figures" {
  tab = open_with_reground_roll()
  tab.visit("/?answers=repeats.clean-wire.9500-20-1&ask=spacing&settings=wire-14000")
  tab.type("Distance, mm", "2796")
  tab.click(use_saved)
  expect tab.address()
    == "/?answers=repeats.clean-wire.9500-20-1&typed=2796-20-1&ask=spacing&settings=smooth_roll-2796"
  expect tab.texts(css(".gauge .fits b")) == ["Smooth roll", "Grooved roll"]
}

test "there's no notice or warning if nothing is saved, or only the standard settings" {
  if each(false, true) { save_entries(open_tab("/"), []) }
  tab = open_tab("/?settings=wire-14000")
  tab.click("Machine settings")
  expect not says_saved_are_unused(tab) and not warns_of_replacing(tab)
}

test "practice has only the warning, which goes by the settings that are waiting" {
  (waiting, is_warned) = each(("standard", true), ("smooth_roll-2796", false))
  tab = open_with_reground_roll()
  tab.visit("/?strip=1&settings={waiting}")
  expect not says_saved_are_unused(tab) and not tab.is_visible(use_saved)
  tab.click("Machine settings")
  expect warns_of_replacing(tab) == is_warned
}

// Some settings as they're typed and as they're linked. Each differs from another in just one
// figure.
table Setup | size: Str | stretch: Str | linked: Str {
  usual     | "2843"    | "0.0"        | "standard"
  reground  | "2796"    | "0.0"        | "smooth_roll-2796"
  stretchy  | "2843"    | "0.5"        | "drying-0_5"
  both      | "2796"    | "0.5"        | "drying-0_5.wire-14360.smooth_roll-2796"
}

fn Setup.entries(self) -> List<(Str, Str)> {
  [("Smooth roll size, mm", @size), ("Drying most stretch, %", @stretch)]
}

type Errand =
  | link(Setup)
  | bare
  | save(Setup)
  | save_elsewhere(Setup)
  | start_over
  | practice
  | restore
  | reload

// Every errand twice, in an order that the seed picks. One of the two is undone by Back.
fn shuffled_errands(seed: Int) -> List<(Errand, Bool)> {
  all = Setup.all.flat_map(it => [Errand.link(it), :save(it), :save_elsewhere(it)])
    + [Errand.bare, :start_over, :practice, :restore, :reload]
  var errands = all.flat_map(errand => [(errand, false), (errand, true)]), rng = random.new(seed)
  rng.shuffle(edit errands)
  errands
}

test "however he gets there, he's told just when his saved settings aren't the ones in use" {
  set_time_limit(3m)
  (tab, other_tab) = (open_tab("/"), open_tab("/"))
  var saved = Setup.usual
  for (errand, goes_back) in shuffled_errands(each(0..4)) {
    before = tab.address()
    match errand {
      :link(setup) => tab.visit("/?answers=repeats&settings={setup.linked}")
      :bare => tab.visit("/")
      :save(setup) | :save_elsewhere(setup) => {
        save_entries(if errand is :save(_) { tab } else { other_tab }, setup.entries())
        saved = setup
      }
      :start_over => if tab.is_enabled("Start over") { tab.click("Start over") }
      :practice => tab.click(css(".tools button:first-child"))
      :restore => if tab.is_visible(use_saved) { tab.click(use_saved) }
      :reload => tab.reload()
    }

    // Loading the bare address can rewrite it, which is no step.
    is_step = tab.address() != before and errand is not :bare | :reload
    if goes_back and is_step { tab.back() }

    is_real = tab.count(css(".practice")) == 0
    is_told = says_saved_are_unused(tab)
    tab.click("Machine settings")
    differs = saved != :usual and saved.entries().any(((field, entry)) => tab.value(field) != entry)
    expect is_told == (differs and is_real) and warns_of_replacing(tab) == differs
    if is_real and saved != :usual and not is_told {
      expect tab.texts(css("#label-smooth_roll span")) == ["{saved.size.with_commas()} mm round"]
    }

    tab.click("Cancel")
  }
}

test "two tabs keep their own settings, and the later save stands" {
  (first, second) = (open_tab("/"), open_tab("/"))
  second.click("Machine settings")
  save_example_settings(first)
  expect first.is_visible("Not standard") and second.address() == "/"
  expect says_saved_are_unused(second) and warns_of_replacing(second)
  second.type("Wire size, mm", "14000")
  second.click("Save")
  expect first.address() == "/?settings={example_link}"
    and open_tab("/").address() == "/?settings=wire-14000"
}

test "a refused form isn't saved, and a return to standard is" {
  tab = open_tab("/")
  save_entries(tab, [("Wire size, mm", "14000")])
  save_entries(tab, [("Wire size, mm", "15000"), ("King roll size, mm", "299")])
  expect open_tab("/").address() == "/?settings=wire-14000"
  tab.click("All to standard")
  tab.click("Save")
  expect tab.address() == "/" and open_tab("/").address() == "/"
}

test "settings apply even if the browser can't save them" {
  tab = open_tab("/?answers=repeats.2460-20-1")
  tab.set_storage_full(true)
  save_example_settings(tab)
  expect heading(tab) == "It’s probably the breast roll"
}

test "a crossing-off outlasts a save and travels in the link, but isn't saved itself" {
  tab = open_tab("/?answers=repeats.4712-20-1.unsure-face")
  cross_off(tab, :top_dryers)
  save_entries(tab, [("Drying most stretch, %", "0.5")])
  for shown in [tab, open_tab(tab.address(), browser: "phone")] {
    expect heading(shown) == "It’s probably the bottom dryers" and shown.is_visible("Not standard")
    expect shown.texts(css("#label-top_dryers span")) == ["Looked at: clean"]
  }

  tab.visit("/")
  expect tab.address() == "/?settings=drying-0_5" and tab.texts(css("#tally")) == ["20 parts left"]
}

test "using the saved settings clears both notices on a link with a damaged setting" {
  tab = open_with_reground_roll()
  tab.visit("/?answers=repeats&settings=wire-29")
  expect tab.texts(css("main [role=alert]")) == [
    "A setting in this link couldn’t be read, so it’s taken as standard.",
    "Your saved settings aren’t in use.",
  ]
  tab.click(use_saved)
  expect tab.count(css("main [role=alert]")) == 0
  expect tab.address() == "/?answers=repeats&settings=smooth_roll-2796"
}
