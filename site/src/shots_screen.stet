// The staff say what a shot needs, and get the longest stretch that could be filmed today.
import avatar { Avatar }
import locale
import widgets/combobox { Option }
import ../../share/counts
import ../../share/counts { Span }
import ../../src/routines { Outline }
import ../../src/shots { ChartRow, Headcount, Plan, Shot }
import ./chart { Chart }
import ./layout { Field }
import ./people_picker { PeoplePicker }
import ./routine_layout { RoutineLayout }
import ./shading
import ./wording

// What the shot needs is kept in the address, so that it can be bookmarked or sent to someone.
view ShotsScreen(
  id: Text,
  edit needed: Headcount? = none,
  edit lead: List<Text> = [],
  edit section: Text? = none,
) at "/routines/{id}" in RoutineLayout {
  live routine = await Server.routines.one(id)
  live plan =
    await Server.shots.plan(id, Shot { needed: @needed, lead_ids: @lead, section_id: @section })

  <div class="planner">
    <div class="stack">
      <div class="pair">
        <Field
          label="Dancers needed"
          type="number"
          min="1"
          placeholder="Everyone in"
          value={edit @needed}
        />
        <label>
          "Within"
          <select value={edit @section}>
            <option value="">"Whole routine"</option>
            for placed in @routine.sections {
              <option value={placed.id}>{placed.section.name}</option>
            }
          </select>
        </label>
      </div>
      <PeoplePicker
        id="leads"
        label="Must include"
        people={@plan.rows.map(row => Option { value: row.id, label: row.name })}
        chosen={edit @lead}
      />
    </div>
    <div class="slate dark" role="status">
      <p class="caption">
        "Longest stretch today for {@plan.needed.with_noun("dancer", "dancers")}"
      </p>
      if @plan.span is some(span) {
        <Stretch
          routine={@routine}
          span={span}
          performers={@plan.rows.filter(row => row.is_in_stretch)}
        />
      } else {
        <p class="answer">"None yet"</p>
        <p class="reason">{why_none(@plan, @lead)}</p>
      }
    </div>
  </div>
  if not @plan.rows.is_empty() {
    <section>
      <header><h2>"Who has what"</h2><shading.Legend/></header>
      <Chart routine={@routine} rows={@plan.rows} stretch={@plan.span}/>
    </section>
  }
  if not @plan.trade_offs.is_empty() {
    <section>
      <h2>"With more or fewer dancers"</h2>
      <TradeOffs plan={@plan} on.choose={@needed = value}/>
    </section>
  }
}

view Stretch(routine: Outline, span: Span, performers: [ChartRow]) {
  <p class="answer">{wording.heading(span)}</p>
  <p class="extent">{wording.extent(span.length(), routine.details)}</p>
  <ul class="performers" aria-label="Cleared on all of it">
    for row in performers {
      <li class="person"><Avatar name={row.name}/><span class="name">{row.name}</span></li>
    }
  </ul>
  for count in [span.first - 1, span.last + 1] if 1 <= count <= routine.length {
    names =
      performers.filter(row => not counts.covers(row.progress.cleared, count)).map(row => row.name)
    if not names.is_empty() {
      <p class="limit">"Not cleared on count {count}: {locale.list(names)}"</p>
    }
  }
}

fn why_none(plan: Plan, lead_ids: [Text]) -> Text {
  if plan.rows.is_empty() { return "Nobody has been cast in this routine." }
  for lead_id in lead_ids {
    lead = plan.rows.first_where(row => row.id == lead_id)
      else return "Someone that it must include has left the cast."
    if lead.is_out { return "{lead.name} is out today." }
  }

  present = plan.rows.count(row => not row.is_out)
  if present < plan.needed {
    return "The cast has {present.with_noun("dancer", "dancers")} in today."
  }

  "There's no count that the dancers for this shot are all cleared on."
}

view TradeOffs(plan: Plan, on.choose: Headcount) {
  <div class="trade-offs">
    for choice in plan.trade_offs {
      <button
        class="plain"
        aria-pressed={choice.dancers == plan.needed}
        on.click={on.choose(choice.dancers)}
      >
        <strong>{choice.dancers.with_noun("dancer", "dancers")}</strong>
        <small>
          "{choice.span.length().with_noun("count", "counts")}, {choice.span.numbers()}"
        </small>
      </button>
    }
  </div>
}
