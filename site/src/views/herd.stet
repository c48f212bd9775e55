// The table of the herd's members, by rank.
import fields
import icons { Icon }
import extra/data_table { column }
import ../rules/calf { hour_seconds }
import ../rules/ground { Ground }
import ../rules/herd { herd_limit }
import ../rules/member { Lift, Member }
import ../rules/walk { Outcome }
import ../session/current
import ../session/play
import ../words
import ./question
import ./scrolling

data Row { rank: Size, number: Size }
Row is fields.Fields

fn columns() -> List<data_table.Column> {
  [column("name", "Calf", cell_class: "wrap", has_data: false)].list()
    + Ground.all.map(ground => column(ground.name, ground.label, numeric: true, has_data: false))
    + [column("sling", "Sling, up to 60:00", cell_class: "chart-cell", has_data: false)]
    + [data_table.actions_column("Actions", width: 130)]
}

pub view HerdTable() {
  live ranked = current.herd.ranked()
  live rows = List.filled_by(@ranked.size, i => Row { rank: i + 1, number: @ranked[i].number })
  live table = data_table.table(@rows, row => "{row.number}", columns())

  <section id="herd" aria-labelledby="herd-title" tabindex="-1">
    <h2 id="herd-title">"The herd"</h2>
    if @ranked.is_empty() {
      <p>
        "Nobody is here yet. Once your calf has walked, “New calf” puts it in the herd, "
        "which ranks up to {herd_limit}."
      </p>
    } else {
      <p>"Each walked every ground with no sling. A time means that it reached the bottle."</p>
      <data_table.Table table={@table} label="The herd, by rank">
        view cell(row, field) {
          member = @ranked.get(row.rank - 1) else return
          if Ground.from_name(field) is some(ground) {
            <TrialResult outcome={member.result_on(ground)} ground={ground}/>
          } else if field == "sling" {
            <SlingChart lifts={member.lifts}/>
          } else if field == "actions" {
            <Choices member={member}/>
          } else {
            <Name member={member} rank={row.rank}/>
          }
        }
      </data_table.Table>
    }
  </section>
}

view Name(member: Member, rank: Size) {
  <div class="who">
    <span class="rank" class.leader={rank == 1}><span class="sr-only">"Rank "</span>"{rank}"</span>
    <div>
      <b class="member">{member.label()}</b>
      if member.twin_label() is some(elder) { " " <small class="twin">"twin of {elder}"</small> }
      <small class="title">{member.summary.title()}</small>
    </div>
  </div>
}

// A `disabled` button would lose the focus as its race began, and the keeper's place with it.
view Choices(member: Member) {
  <div class="choices">
    <button
      class="small"
      aria-label="Race {member.label()}"
      aria-disabled={not play.can_ask_for_walk}
      on.click={if play.start_race(member) { scrolling.show_picture_and_caption() }}
    >
      <Icon name={icons.flag}/>"Race"
    </button>
    <button
      class="small"
      aria-label="Raise a twin of {member.label()}"
      on.click={question.ask_for_new_calf(twin: copy member)}
    >
      "Raise a twin"
    </button>
  </div>
}

view TrialResult(outcome: Outcome, ground: Ground) {
  <span class="trial ground-{ground.name} {outcome.ending.name}">
    if outcome.ending == :fell { <small>"fell at "</small> }
    {words.exactly(outcome)}
  </span>
}

// Across is the hour, in minutes. Up is the sling, from 0 to 100.
view SlingChart(lifts: List<Lift>) {
  <svg class="lifts" viewBox="-22 -6 148 56" role="img" aria-label={words.sling_history(lifts)}>
    <rect x="0" y="0" width="120" height="36" rx="2"/>
    <text x="-4" y="4" text-anchor="end">"100"</text>
    <text x="-4" y="38" text-anchor="end">"0"</text>
    <text x="0" y="48">"0:00"</text>
    <text x="120" y="48" text-anchor="end">"60:00"</text>
    for i, lift in lifts key i {
      <circle
        cx="{120.0 * F64(lift.seconds) / F64(hour_seconds)}"
        cy="{0.36 * F64(100 - lift.support)}"
        r="1.6"
      />
    }
  </svg>
}
