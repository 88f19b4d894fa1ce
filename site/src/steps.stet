// The champion's or the old butcher's words, with all that it takes to cut them as they did.
import ./rules/steps { Step, leaves_shop_open }
import ./rules/walkthrough { Walkthrough }

pub view Steps(walkthrough: Walkthrough, ...ol) {
  end = walkthrough.end

  <ol ... class="steps">
    for i, step in walkthrough.steps key i { <StepItem step={step}/> }
  </ol>
  <p>
    "Take the nearest link for each letter, as typing does. {ending(walkthrough)} {end.takings()} to {end.stork_score()}."
  </p>
}

fn ending(walkthrough: Walkthrough) -> Str {
  if not walkthrough.end.was_swept() { return "That sells out, and wins" }
  if leaves_shop_open(walkthrough.start, walkthrough.steps) { return "Then sweep up, to win" }
  "The shop then closes by itself, and you win"
}

view StepItem(step: Step) {
  word = step.word

  <li>
    match step.twist {
      :plain => <b>{word}</b>
      :rescue(index) => {
        <b><span>{word[..index]}</span><mark>{word[index..=index]}</mark>{word[index + 1..]}</b>
        <small>"rescue the {word[index..=index]}"</small>
      }
      :slide(times) => {
        <b>{word}</b>
        <small>"skip {times} {word[word.size - 1..]} before its last letter, with →"</small>
      }
    }
  </li>
}
