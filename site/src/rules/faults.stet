// Everything that's known to go wrong on this machine.
import ./machine { Part }
import ./questions { Question, Sign }
import ./settings { Range, Settings, standard }

// `signs` has every sign that the fault can leave, so two for one question mean "either". `check`
// is what to look for while the machine is still running. `range` is its part's, and comes from the
// machine's settings.
pub data Fault { part: Part, title: Text, signs: List<Sign>, check: Text, range: Range? = none }

// How far apart the fault's marks are, or none if they don't repeat.
pub fn Fault.spacing(self) -> Range? {
  if @signs.has(:repeats) { @range } else { none }
}

// Each comes once, even if the fault lists it twice.
pub fn Fault.signs_for(self, question: Question) -> List<Sign> {
  question.signs().filter(sign => @signs.has(sign))
}

// Every known fault, as it would mark the sheet under these settings.
pub fn faults_under(settings: Settings) -> List<Fault> {
  claim every fault in result { fault.range == settings.range(fault.part) }
  claim every listed in catalog {
    result.has(Fault { ..listed, range: settings.range(listed.part) })
  }

  catalog.map(listed => Fault { ..listed, range: settings.range(listed.part) })
}

pub fn faults_of(part: Part, settings: Settings) -> List<Fault> {
  claim not result.is_empty()
  claim every fault: Fault {
    result.has(fault) == (faults_under(settings).has(fault) and fault.part == part)
  }

  faults_under(settings).filter(fault => fault.part == part)
}

// These are the faults on the standard machine.
pub const known_faults = faults_under(standard)

const catalog: List<Fault> = [
  Fault {
    part: :headbox,
    title: "Slime breaking loose",
    signs: [:scattered, :hole, :both, :glazed, :plain, :pale, :wanders],
    check: "Look for slime at the waterline, and check that the biocide pump is dosing.",
  },
  Fault {
    part: :headbox,
    title: "A lump caught in the slice",
    signs: [:unbroken, :streak, :both, :plain, :pale, :steady],
    check: "Sight along the jet for a furrow that starts at the lip.",
  },
  Fault {
    part: :breast_roll,
    title: "Stock stuck to the roll",
    signs: [:repeats, :streak, :underside, :plain, :pale, :steady],
    check: "Watch for the stock to jump once a turn, just past the slice.",
  },
  Fault {
    part: :wire,
    title: "A plugged patch of mesh",
    signs: [:repeats, :hole, :underside, :both, :plain, :pale, :wanders],
    check: "Strobe the return run, and look for a spot that the shower doesn’t clear.",
  },
  Fault {
    part: :wire,
    title: "A dimple in the mesh",
    signs: [:repeats, :dent, :underside, :plain, :dark, :wanders],
    check: "Shine a lamp low across the return run, and look for a pucker.",
  },
  Fault {
    part: :wire,
    title: "A ridge in the mesh",
    signs: [:unbroken, :streak, :underside, :plain, :pale, :wanders],
    check: "Look for a finger in the dry line that moves as the wire is guided.",
  },
  Fault {
    part: :dandy_roll,
    title: "A plugged cover",
    signs: [:repeats, :hole, :top, :both, :rough, :pale, :steady],
    check: "Strobe the cover for a tuft of fiber, and check its shower.",
  },
  Fault {
    part: :dandy_roll,
    title: "A dented cover",
    signs: [:repeats, :dent, :top, :plain, :dark, :steady],
    check: "Strobe the cover for a flat or a crease in the mesh.",
  },
  Fault {
    part: :dandy_roll,
    title: "Flung drops of water",
    signs: [:scattered, :hole, :dent, :top, :both, :plain, :pale, :wanders],
    check: "Look for spray thrown forward onto the sheet, and check the roll’s speed.",
  },
  Fault {
    part: :couch_roll,
    title: "Plugged suction holes",
    signs: [:repeats, :streak, :underside, :plain, :dark, :even, :steady],
    check: "Watch the couch vacuum gauge for a flick once a turn.",
  },
  Fault {
    part: :couch_roll,
    title: "A worn seal strip",
    signs: [:unbroken, :streak, :underside, :plain, :dark, :even, :steady],
    check: "Listen for a whistle, and compare the vacuum with last week’s.",
  },
  Fault {
    part: :bottom_felt,
    title: "Grit lodged in the nap",
    signs: [:repeats, :hole, :dent, :underside, :both, :rough, :plain, :even, :wanders],
    check: "Strobe the felt’s face after the suction box for a dark speck.",
  },
  Fault {
    part: :bottom_felt,
    title: "A filled band",
    signs: [:unbroken, :streak, :underside, :plain, :dark, :wanders],
    check: "Look for a wet lane in the felt, and for a blocked shower nozzle in line with it.",
  },
  Fault {
    part: :bottom_felt,
    title: "Shedding hairs",
    signs: [:scattered, :dent, :underside, :rough, :even, :wanders],
    check: "Look for loose felt fibers in the tray and on the doctors.",
  },
  Fault {
    part: :granite_roll,
    title: "A spot of pitch",
    signs: [:repeats, :hole, :top, :both, :rough, :pale, :steady],
    check: "Strobe the roll’s face just after the doctor for a sticky spot.",
  },
  Fault {
    part: :granite_roll,
    title: "Picking at a wet sheet",
    signs: [:scattered, :hole, :top, :both, :rough, :pale, :wanders],
    check: "See whether the sheet clings high on the roll, and whether crumbs gather on the doctor.",
  },
  Fault {
    part: :granite_roll,
    title: "A nick in the doctor blade",
    signs: [:unbroken, :streak, :top, :rough, :even, :steady],
    check: "Look for a wet ring round the roll, where water slips under the blade.",
  },
  Fault {
    part: :suction_roll,
    title: "A cracked cover",
    signs: [:repeats, :dent, :underside, :plain, :dark, :even, :steady],
    check: "Listen at the first press for a thump once a turn.",
  },
  Fault {
    part: :top_felt,
    title: "A worn seam",
    signs: [:repeats, :streak, :top, :plain, :dark, :even, :wanders],
    check: "Strobe the seam, and look for a flap that has lifted or worn thin.",
  },
  Fault {
    part: :top_felt,
    title: "A wad pressed into the nap",
    signs: [:repeats, :dent, :top, :plain, :even, :wanders],
    check: "Strobe the felt’s face for a white patch left by the last break.",
  },
  Fault {
    part: :top_felt,
    title: "A filled band",
    signs: [:unbroken, :streak, :top, :plain, :dark, :even, :wanders],
    check: "Look for a wet lane in the felt, and check that its shower still oscillates.",
  },
  Fault {
    part: :grooved_roll,
    title: "A blister in the cover",
    signs: [:repeats, :dent, :top, :plain, :even, :steady],
    check: "Watch the second press’s loading gauge for a kick once a turn.",
  },
  Fault {
    part: :grooved_roll,
    title: "Plugged grooves",
    signs: [:unbroken, :streak, :top, :plain, :dark, :even, :steady],
    check: "Look for a gap in the curtain of water that the roll throws off.",
  },
  Fault {
    part: :smooth_roll,
    title: "A spot of pitch",
    signs: [:repeats, :hole, :underside, :both, :rough, :pale, :steady],
    check: "Strobe the roll’s face from the aisle for a sticky spot that passes the doctor.",
  },
  Fault {
    part: :smooth_roll,
    title: "Picking at a wet sheet",
    signs: [:scattered, :hole, :underside, :both, :rough, :pale, :wanders],
    check: "See whether the sheet follows the roll down before it lets go.",
  },
  Fault {
    part: :top_dryer_felt,
    title: "A raised seam",
    signs: [:repeats, :dent, :top, :plain, :even, :wanders],
    check: "Listen for the seam slapping the felt rolls above the dryers.",
  },
  Fault {
    part: :top_dryer_felt,
    title: "Condensate dripping through",
    signs: [:scattered, :dent, :top, :plain, :even, :steady],
    check: "Look up into the hood for a sweating beam or duct over the felt.",
  },
  Fault {
    part: :top_dryers,
    title: "A baked-on deposit",
    signs: [:repeats, :dent, :underside, :rough, :even, :steady],
    check: "Strobe each top cylinder for a brown patch, starting at the wet end.",
  },
  Fault {
    part: :top_dryers,
    title: "Dust falling from a doctor",
    signs: [:scattered, :streak, :underside, :rough, :even, :wanders],
    check: "Look for fuzz piling up on the top doctors and dropping off in clumps.",
  },
  Fault {
    part: :bottom_dryer_felt,
    title: "A raised seam",
    signs: [:repeats, :dent, :underside, :plain, :even, :wanders],
    check: "Listen in the basement for the seam slapping the felt rolls.",
  },
  Fault {
    part: :bottom_dryer_felt,
    title: "A plugged lane",
    signs: [:unbroken, :streak, :underside, :plain, :even, :wanders],
    check: "Look for a dirty stripe in the felt, in line with a wet peak on the moisture scan.",
  },
  Fault {
    part: :bottom_dryers,
    title: "A baked-on deposit",
    signs: [:repeats, :dent, :top, :rough, :even, :steady],
    check: "Strobe each bottom cylinder for a brown patch, starting at the wet end.",
  },
  Fault {
    part: :bottom_dryers,
    title: "A scored shell",
    signs: [:unbroken, :streak, :top, :rough, :even, :steady],
    check: "Look for a bright ring round a cylinder, where grit has lodged under its doctor.",
  },
  Fault {
    part: :top_size_roll,
    title: "A cut in the cover",
    signs: [:repeats, :streak, :top, :glazed, :even, :steady],
    check: "Strobe the top roll for a slit that carries extra starch.",
  },
  Fault {
    part: :top_size_roll,
    title: "Splashing starch",
    signs: [:scattered, :streak, :top, :glazed, :even, :wanders],
    check: "Look for starch spitting from the nip, or dripping off the applicator.",
  },
  Fault {
    part: :bottom_size_roll,
    title: "A cut in the cover",
    signs: [:repeats, :streak, :underside, :glazed, :even, :steady],
    check: "Strobe the bottom roll for a slit that carries extra starch.",
  },
  Fault {
    part: :bottom_size_roll,
    title: "Grit under the metering rod",
    signs: [:unbroken, :streak, :underside, :glazed, :even, :steady],
    check: "Look for a line in the film of starch on the roll.",
  },
  Fault {
    part: :calender_roll,
    title: "A scab of paper",
    signs: [:repeats, :hole, :dent, :top, :both, :glazed, :pale, :steady],
    check: "Strobe the top roll for a white fleck, and check that its doctor is loaded.",
  },
  Fault {
    part: :calender_roll,
    title: "Scraps going through the nip",
    signs: [:scattered, :hole, :dent, :both, :glazed, :dark, :wanders],
    check: "Look for loose scraps riding in on the sheet.",
  },
  Fault {
    part: :calender_roll,
    title: "A hot band",
    signs: [:unbroken, :streak, :top, :both, :glazed, :pale, :even, :steady],
    check: "Scan the roll with a heat camera, and look for a dip in the caliper profile.",
  },
  Fault {
    part: :king_roll,
    title: "A scab of paper",
    signs: [:repeats, :hole, :dent, :underside, :both, :glazed, :pale, :steady],
    check: "Strobe the bottom roll for a white fleck, and check that its doctor is loaded.",
  },
  Fault {
    part: :reel_drum,
    title: "A burr on the drum",
    signs: [:repeats, :hole, :dent, :underside, :both, :rough, :even, :steady],
    check: "Strobe the sheet just before the reel. If it’s clean there, the drum is marking it.",
  },
]
