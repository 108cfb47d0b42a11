import icons { Icon }
import widgets/dialog
import ./session
import ./views/bench { Bench }
import ./views/course { Course, Debrief }
import ./views/handover { Handover }
import ./views/rule_card { RuleCard }
import ./views/test_set { TestSet }
import ./views/traps { Traps }

view Page() {
  <div class="page">
    <header class="masthead">
      <h1><Icon name={icons.fan}/>"Isolate"</h1>
      <Course/>
      <p class="score">
        <b>{session.drill.points.with_noun("point", "points")}</b>
        <small>"{session.drill.first_tries} at the first try"</small>
      </p>
    </header>
    <main>
      <RuleCard/>
      if session.exercise.phase is :testing { <Bench/> } else { <Handover/> }
    </main>
    <aside>
      if session.drill.is_course_complete() { <Debrief/> }
      if session.exercise.phase is :testing { <TestSet key={session.drill.round_number}/> }
      <Traps/>
    </aside>
    <dialog.ConfirmDialog/>
  </div>
}
