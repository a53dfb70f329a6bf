// The answers: the records as they stand, against the wiring that the readings were made up from.
import icons { Icon }
import widgets/dialog { Dialog }
import ../made_up/wiring { Answer, Trouble }
import ../rules/plan { MeterId, transformer_name }
import ../state/desk
import ../state/focus

pub view Answers(on.close) {
  live answers = desk.readings.wiring.answers(desk.current)
  live planted = @answers.filter(answer => answer.trouble is not none)
  live spoiled = @answers.count(answer => answer.trouble is none)

  fn show(meter: MeterId) {
    focus.pick_meter(meter)
    on.close()
  }

  <Dialog aria-labelledby="answers-title" class="answers" on.close={on.close()}>
    <h2 id="answers-title" tabindex="-1" autofocus>"The answers"</h2>
    <p id="score">
      "You've corrected {@planted.count(answer => answer.is_right)} of {@planted.size} mistakes in the records."
      if @spoiled > 0 {
        " You've also moved {@spoiled.with_noun("meter", "meters")} that had the right record."
      }
    </p>
    <ul>
      for answer in @answers { <Report answer={answer} on.show={show(answer.meter)}/> }
    </ul>
    <footer><button class="primary" on.click={on.close()}>"Back to the desk"</button></footer>
  </Dialog>
}

view Report(answer: Answer, on.show) {
  live actual = transformer_name(desk.readings.wiring.actual[answer.meter])
  live recorded = transformer_name(desk.current[answer.meter])

  <li class.right={answer.is_right} class.crew={answer.needs_crew()}>
    <Icon
      name={
        if answer.is_right {
          icons.check
        } else if answer.needs_crew() {
          icons.hard_hat
        } else {
          icons.x
        }
      }
    />
    <div>
      <button class="link" on.click={on.show()}>{plan.address(answer.meter)}</button>
      <span class="outcome">
        if answer.is_right {
          " is now rightly on {@actual}."
        } else {
          " is recorded on {@recorded}, but fed by {@actual}."
        }
      </span>
      <small>{story(answer.trouble)}</small>
    </div>
  </li>
}

table story(trouble: Trouble?) -> Str {
  some(:plain)         => "Someone assumed that the closest pole fed it."
  some(:car_charger)   => "Its car charger was being counted on the wrong transformer."
  some(:solar_roof)    => "Its solar roof drowns the signal by day. It shows after dark."
  some(:rewired)       => "Its line was moved at noon on Thursday. It shows from then on."
  some(:weak_radio)    => "Its radio sends too few readings. Only a visit can correct it."
  some(:wrong_address) => "The meter is really across town. Only a visit can correct it."
  none                 => "Its record was right. A narrow brush can find a chance resemblance."
}
