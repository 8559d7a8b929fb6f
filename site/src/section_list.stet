// A routine's sections, with the choreographer's buttons for each.
import calls
import icons { Icon }
import widgets/dialog
import ../../share/counts { Count, Span }
import ../../share/renumbering
import ../../src/routines { Outline }
import ../../src/sections { PlacedSection, Section }
import ./dialog_opening { dialog_opening }
import ./section_dialogs { EditSectionDialog, NewSectionDialog }
import ./steps_screen { ChangeButton }
import ./wording

pub view SectionList(routine: Outline, may_edit: Bool, on.change_steps: Span) {
  var is_adding = false
  var being_edited: PlacedSection? = none

  <header>
    <h2>"Sections"</h2>
    if may_edit {
      <button class="ghost small" on.click={@is_adding = true}>
        <Icon name={icons.plus}/>"Add section"
      </button>
    }
  </header>
  if routine.sections.is_empty() {
    <p class="empty">"No part of this routine has been named yet."</p>
  }
  <ul class="list sections" tabindex="-1">
    for placed in routine.sections {
      <li>
        <div>
          <strong>{placed.section.name}</strong>
          <small>{wording.heading(placed.span)}</small>
          <p class="note">{placed.section.steps}</p>
        </div>
        if may_edit {
          <ChangeButton
            class="small"
            aria-label="Change steps in {placed.section.name}"
            on.click={on.change_steps(placed.span)}
          />
          <SectionButtons routine={routine} placed={placed} on.edit={@being_edited = placed}/>
        }
      </li>
    }
  </ul>
  if @is_adding {
    <NewSectionDialog routine={routine} on.close={@is_adding = false}/>
  }

  // This is outside the list, since a recut may remove the section.
  if @being_edited is some(opened) {
    <EditSectionDialog
      key={opened.id}
      routine={routine}
      opened={opened}
      on.close={@being_edited = none}
    />
  }
}

view SectionButtons(routine: Outline, placed: PlacedSection, on.edit) {
  live name = placed.section.name

  // A recut renumbers the start, which is no reason to think again about removing the section.
  // Nothing is typed here, so it starts again by itself when someone moves the start by hand.
  live opening = dialog_opening(routine)
  var shown_first: Count = placed.section.first
  live first =
    renumbering.start_as_seen(@opening.missed.recuts(), @shown_first, placed.section.first)
  live decision = calls.deciding_on(Section { ..placed.section, first: @first })

  task follow_start {
    restart on @first

    if @first == @shown_first { return }
    @shown_first = @first
    @opening.start_again()
  }

  <button class="ghost icon small" aria-label="Edit {@name}" on.click={on.edit()}>
    <Icon name={icons.pencil}/>
  </button>
  <button
    class="ghost icon small"
    aria-label="Remove {@name}"
    on.click={
      detail = "Its name and description go. Its counts and their clearance stay."
      if await dialog.confirm("Remove {@name}?", detail: detail, accept: "Remove section") {
        await Server.sections.remove(routine.id, placed.id, @decision.seen, @opening.seen)
      }
    }
  >
    <Icon name={icons.trash_2}/>
  </button>
}
