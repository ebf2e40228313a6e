// Robin reads the arrangement aloud, and answers it.
import icons { Icon }
import page
import ../rules/speech { Remark, Speech }
import ./panel { Panel }

pub view Bubble(speech: Speech) {
  <section class="bubble" aria-label="Robin says">
    <div role="status">
      match speech {
        :waiting => <p class="answer alone">
          "Hello, down there. Was there something you wanted to say?"
        </p>
        :stumbling(letters) => {
          <p class="reading sounded">"{letters}…"</p>
          <p class="answer">"I can't make words of that yet. Is there more?"</p>
        }
        :reading(remarks) => {
          <p class="reading">"“{remarks[0].reading}”"</p>
          <p class="answer">{remarks[0].answer.text}</p>
        }
      }
    </div>
    if speech is :reading(remarks) and remarks.size > 1 { <OtherReadings remarks={remarks}/> }
  </section>
}

// The bubble has already said the first of the remarks.
view OtherReadings(remarks: [Remark]) {
  var id = page.uuid()
  var room = 0.0
  var needed = 0.0
  var shows_all = false
  live others = remarks[1..]
  live is_cut_off = @needed > @room + 1.0

  task measure_room {
    await page.watch_rect("#room-{@id}", rect => @room = rect?.height else 0.0)
  }

  task measure_list {
    await page.watch_rect("#list-{@id}", rect => @needed = rect?.height else 0.0)
  }

  <h2>"I can read it {@others.size.with_noun("other way", "other ways")}:"</h2>
  <div
    class="others"
    class.cut-off={@is_cut_off}
    id="room-{@id}"
    tabindex="0"
    role="group"
    aria-label="Other readings"
  >
    <ul id="list-{@id}">
      for i, remark in @others key i row_height 24 { <RemarkRow remark={remark}/> }
    </ul>
  </div>
  if @is_cut_off {
    <button class="more small" on.click={@shows_all = true}>
      "See all {remarks.size} readings" <Icon name={icons.chevron_down}/>
    </button>
  }
  if @shows_all {
    <Panel title="All {remarks.size} readings" on.close={@shows_all = false}>
      <ol class="every" tabindex="0" autofocus aria-label="Every reading">
        for i, remark in remarks key i { <RemarkRow remark={remark}/> }
      </ol>
    </Panel>
  }
}

view RemarkRow(remark: Remark) {
  <li><b>{remark.reading}</b> " {remark.answer.text}"</li>
}
