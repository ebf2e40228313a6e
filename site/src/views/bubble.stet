// Robin reads the arrangement aloud, and answers it.
import ../rules/speech { Remark, Speech }

pub view Bubble(speech: Speech) {
  <section class="bubble" aria-label="Robin says">
    <div role="status">
      match speech {
        :waiting => <p class="answer alone">
          "Hello, down there. Was there something you wanted to say?"
        </p>
        :stumbling(letters) => {
          <p class="reading sounded">"{letters}…"</p>
          <p class="answer">"I can't make words of that yet. Is there more?"</p>
        }
        :reading(remarks) => {
          <p class="reading">"“{remarks[0].reading}”"</p>
          <p class="answer">{remarks[0].answer.text}</p>
        }
      }
    </div>
    if speech is :reading(remarks) and remarks.size > 1 { <OtherReadings remarks={remarks[1..]}/> }
  </section>
}

view OtherReadings(remarks: [Remark]) {
  <h2>"I can read it {remarks.size.with_noun("other way", "other ways")}:"</h2>
  <ul class="others" tabindex="0" aria-label="Other readings">
    for i, remark in remarks key i row_height 24 {
      <li><b>{remark.reading}</b> " {remark.answer.text}"</li>
    }
  </ul>
}
