import icons { Icon }
import widgets/dialog
import widgets/shortcuts
import ./session
import ./views/bench { Bench }
import ./views/commands
import ./views/course { Course, Debrief }
import ./views/handover { Handover }
import ./views/help { Help, Welcome }
import ./views/rule_card { RuleCard }
import ./views/test_set { TestSet }
import ./views/traps { Traps }

view Page() {
  var listener = shortcuts.Listener()

  <div
    class="page"
    on.keydown={
      if @listener.press(event, commands.available) is some(move) { commands.perform(move) }
    }
  >
    <header class="masthead">
      <h1><Icon name={icons.fan}/>"Isolate"</h1>
      <Course/>
      <p class="score">
        <b>{session.drill.points.with_noun("point", "points")}</b>
        <small>"{session.drill.first_tries} at the first try"</small>
        <small>{session.drill.lean_sets().with_noun("lean set", "lean sets")}</small>
      </p>
      <Help/>
    </header>
    <main>
      if session.has_lost_save {
        <p class="alert warning" role="alert">
          "Your saved progress couldn't be read, so this is a new drill."
        </p>
      }
      <RuleCard/>
      if session.exercise.phase is :testing { <Bench/> } else { <Handover/> }
    </main>
    <aside>
      if session.drill.points == 0 and session.drill.round_number == 1 { <Welcome/> }
      if session.drill.is_course_complete() { <Debrief/> }
      if session.exercise.phase is :testing { <TestSet key={session.rule_in_hand}/> }
      <Traps/>
    </aside>
    <dialog.ConfirmDialog/>
  </div>
}
