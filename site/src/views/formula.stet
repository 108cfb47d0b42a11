// A rule, written out with its conditions' names.
import ../logic/cases { Condition, letter }
import ../logic/rule { Rule }
import ../session

// During a review, marking a condition would give away one of the gaps.
live tested: Condition? = if session.exercise.phase is :testing {
  session.exercise.focus
} else {
  none
}

pub view Letter(condition: Condition) {
  <b class="letter">{letter(condition)}</b>
}

pub view Formula() {
  <p class="formula" class.long={session.round.rule.inputs().size > 5}>
    <Part part={session.round.rule} place={[]}/>
  </p>
}

view Part(part: Rule, place: [Int]) {
  <span
    class="part"
    class.bracketed={part is :group(_, _) and not place.is_empty()}
    class.negated={part is :negation(_)}
    class.masking={session.masks.any(mask => mask.other_place == place)}
  >
    match part {
      :input(condition) => {
        <span
          class="term"
          class.tested={condition == @tested}
          class.culprit={session.culprits.has(condition)}
        >
          <Letter condition={condition}/>
          <small>" {session.exercise.system.name_of(condition)}"</small>
        </span>
      }
      :negation(inner) => {
        <span class="operator">"not "</span>
        <Part part={inner} place={place + [0]}/>
      }
      :group(gate, inputs) => {
        if not place.is_empty() { <span class="bracket">"("</span> }
        for i, input in inputs key i {
          if i > 0 { <span class="operator">" {gate.word} "</span> }
          <Part part={input} place={place + [i]}/>
        }
        if not place.is_empty() { <span class="bracket">")"</span> }
      }
    }
  </span>
}
