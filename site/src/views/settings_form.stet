// The form for the machine's sizes and the sheet's stretch.
import icons { Icon }
import widgets/dialog
import ../inquiry
import ../rules/draft { Draft, SizeEntry, StretchEntry, read_tenths, tenths_problem }
import ../rules/settings { Stretch, standard }

pub var is_open = false

pub fn open() { @is_open = true }

pub view SettingsForm() {
  var entries = Draft.of(inquiry.address.settings)

  // A figure is often bad until it's been typed in full, so none is marked before a save is tried.
  var was_refused = false

  action save() {
    restart if running

    if @entries.settings() is some(chosen) {
      @is_open = false
      inquiry.save_settings(chosen)
    } else {
      @was_refused = true
      await next_draw()
      if Window.find("dialog [aria-invalid=true]", "id").first() is some((id, _)) {
        Window.focus(id)
      }
    }
  }

  // This kind of dialog doesn't lose what's been typed at a stray click outside it.
  <dialog.AlertDialog class="settings" aria-labelledby="settings-title" on.close={@is_open = false}>
    <form on.submit={save()}>
      <header>
        <h2 id="settings-title">"Machine settings"</h2>
        <button type="button" class="ghost icon" aria-label="Close" on.click={@is_open = false}>
          <Icon name={icons.x}/>
        </button>
      </header>
      <div class="entries">
        if inquiry.sample_number is not none {
          <p class="advice">
            "Practice strips use the standard machine. These apply when you stop."
          </p>
        }
        <h3>"Stretch"</h3>
        <p class="aside">"How much the sheet stretches from each section to the finished paper."</p>
        <Captions first="Least, %" second="Most, %"/>
        for at, entry in @entries.stretches {
          <StretchRow entry={edit @entries.stretches[at]} is_checked={@was_refused}/>
        }
        <h3>"Sizes"</h3>
        <p class="aside">
          "Once round each roll or loop. For a roll, you can type its diameter instead."
        </p>
        <Captions first="Size, mm" second="Diameter, mm"/>
        for at, entry in @entries.sizes {
          <SizeRow entry={edit @entries.sizes[at]} is_checked={@was_refused}/>
        }
      </div>
      if inquiry.overrides_saved_settings {
        <p class="notice" role="alert">
          "Saving replaces your saved settings, which aren’t in use here."
        </p>
      }
      <footer>
        <button type="button" class="ghost" on.click={@entries = Draft.of(standard)}>
          "All to standard"
        </button>
        <button type="button" on.click={@is_open = false}>"Cancel"</button>
        <button class="primary">"Save"</button>
      </footer>
    </form>
  </dialog.AlertDialog>
}

// Each field has a label of its own for a screen reader.
view Captions(first: Str, second: Str) {
  <div class="entry captions aside" aria-hidden="true">
    <span></span>
    <span>{first}</span>
    <span>{second}</span>
  </div>
}

view StretchRow(edit entry: StretchEntry, is_checked: Bool) {
  section = @entry.section
  (least, most) = (read_tenths(@entry.least), read_tenths(@entry.most))
  is_refused = is_checked and @entry.stretch() is none
  is_backward = is_refused and least is not none and most is not none

  <div class="entry">
    <span>{section.label}</span>
    <input
      id="least-{section.name}"
      autocomplete="off"
      aria-label="{section.label} least stretch, %"
      aria-invalid={is_backward or (is_refused and least is none)}
      aria-describedby="problem-{section.name}"
      value={edit @entry.least}
    />
    <input
      id="most-{section.name}"
      autocomplete="off"
      aria-label="{section.label} most stretch, %"
      aria-invalid={is_refused and most is none}
      aria-describedby="problem-{section.name}"
      value={edit @entry.most}
    />
    <PutBack
      name={section.label}
      is_standard={@entry.stretch() == Stretch {}}
      on.press={@entry = StretchEntry.of(section, Stretch {})}
    />
    <p class="problem" id="problem-{section.name}" hidden={not is_refused}>
      if is_backward { "The least can’t exceed the most." } else { {tenths_problem} }
    </p>
  </div>
}

view SizeRow(edit entry: SizeEntry, is_checked: Bool) {
  part = @entry.part
  standard_mm = standard.size_mm(part) else return
  is_refused = is_checked and @entry.size_mm() is none

  <div class="entry">
    <span>{part.label} <small class="aside">"Standard {standard_mm.with_commas()}"</small></span>
    <input
      id="size-{part.name}"
      inputmode="numeric"
      autocomplete="off"
      aria-label="{part.label} size, mm"
      aria-invalid={is_refused and not @entry.is_diameter}
      aria-describedby="problem-{part.name}"
      value={@entry.size_text()}
      on.input={@entry = SizeEntry { part, typed: value }}
    />
    if not part.is_loop() {
      <input
        id="diameter-{part.name}"
        inputmode="decimal"
        autocomplete="off"
        aria-label="{part.label} diameter, mm"
        aria-invalid={is_refused and @entry.is_diameter}
        aria-describedby="problem-{part.name}"
        value={@entry.diameter_text()}
        on.input={@entry = SizeEntry { part, typed: value, is_diameter: true }}
      />
    }
    <PutBack
      name={part.label}
      is_standard={@entry.size_mm() == standard_mm}
      on.press={@entry = SizeEntry { part, typed: "{standard_mm}" }}
    />
    <p class="problem" id="problem-{part.name}" hidden={not is_refused}>{@entry.problem()}</p>
  </div>
}

// It's never really disabled, which would lose the focus as it's pressed.
view PutBack(name: Str, is_standard: Bool, on.press) {
  <button
    type="button"
    class="ghost icon small"
    title="Back to standard"
    aria-label="{name} back to standard"
    aria-disabled={is_standard}
    on.click={on.press()}
  >
    <Icon name={icons.rotate_ccw}/>
  </button>
}
