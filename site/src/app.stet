import icons { Icon }
import ./session
import ./views/bench { Bench }
import ./views/formula { Formula }
import ./views/test_set { TestSet }

view Page() {
  <div class="page">
    <header class="masthead">
      <h1><Icon name={icons.fan}/>"Isolate"</h1>
      <p class="score">
        <b>{session.drill.points.with_noun("point", "points")}</b>
        <small>"{session.drill.first_tries} at the first try"</small>
      </p>
    </header>
    <main>
      <RuleCard/>
      <Bench/>
    </main>
    <aside>
      <TestSet key={session.drill.round_number}/>
    </aside>
  </div>
}

view RuleCard() {
  live system = session.exercise.system

  <section class="paper" aria-label="The rule">
    <hgroup>
      <p class="eyebrow">"Rule {session.drill.round_number} · {@system.title}"</p>
      <h2 class="decision">"{@system.decision} when"</h2>
    </hgroup>
    <Formula/>
  </section>
}
