// How the matching works, and a list of the keyboard's shortcuts.
import widgets/dialog { Dialog }
import widgets/shortcuts
import ../rules/matching { clear_lead, good_fit, least_shared }
import ../rules/plan
import ./keys
import ./wording { hundredths }

pub view Help(on.close) {
  <Dialog aria-labelledby="help-title" class="help" on.close={on.close()}>
    <h2 id="help-title" tabindex="-1" autofocus>"How it works"</h2>
    <p>
      "Each meter in this made-up town reports its voltage every half-hour. Take away the swing that the whole town shares, and what's left is a "
      <b>"wiggle"</b>
      " that belongs to its transformer."
    </p>
    <p>
      "A meter's "
      <b>"fit"</b>
      " with a group is how well its wiggle follows their average, where 1.00 is perfectly and 0.00 is not at all. Only the brushed hours and streets count, and missing readings are left out."
    </p>
    <p>
      "A move is suggested to a transformer within {plan.reach} m that shares {least_shared} readings or more with the meter, and fits it at {hundredths(good_fit)} or better and at least {hundredths(clear_lead)} ahead of the recorded one."
    </p>
    <p>
      "A brush can't overrule the whole week. If one of them passes a record and the other finds a clearly better transformer, "
      <b>"the week disagrees"</b>
      ", and no move is offered."
    </p>
    <p>
      "A home that you've moved is "
      <b>"settled"</b>
      " while the whole week has no clear match for it, and it fits its new record under the brush that moved it. The Log keeps each move's evidence, and can take a move back."
    </p>
    <p>
      <b>"Send a crew"</b>
      " finds which transformer really feeds a home, and puts its record there for good. A town has three visits. The audit is finished when every home fits its record, is settled or has been visited."
    </p>
    <p>
      "Not every mistake shows over the whole week. Look at the homes marked “?”, try other hours, and press "
      <b>"Show answers"</b>
      " when you want to see every mistake."
    </p>
    <shortcuts.Sheet commands={keys.commands}/>
    <footer><button class="primary" on.click={on.close()}>"Got it"</button></footer>
  </Dialog>
}
