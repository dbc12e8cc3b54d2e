// The whole house at last, with no trees in the way and its owner at the door.
import ./code { Message }
import ./outlook { Outlook }
import ./scene { Scene }
import ./session { session }
import ./sight { house_middle }

table reply(message: Message) -> Str {
  :well     => "“Nothing to report, dear. Isn't that nice?”"
  :tea      => "“The kettle's on. You've earned a slice of cake.”"
  :shopping => "“A pint will do, if you're passing the shop.”"
  :cat      => "“Do look under your car before you drive off.”"
  :doctor   => "“Only practicing. But I'm glad that you'd know.”"
}

pub view Finale(play: session) {
  // Picking the signal that's showing changes nothing but the focus.
  var has_had_focus = false

  // She runs through her signals once, and stops if the player picks one.
  task run_through_signals {
    run while not @has_had_focus

    for message in [Message.well, Message.shopping, Message.cat, Message.doctor, Message.tea] {
      play.picture.show(message)
      await sleep(1.8s)
      if play.picture.shown != message { return }
    }
  }

  <Outlook play={play} caption={reply(play.picture.shown)} on.focusin={@has_had_focus = true}>
    view heading() { <h2>"You can read {play.street.resident}'s blinds!"</h2> }
    <Scene
      board={play.game.board}
      message={play.picture.shown}
      seen={play.game.board.house()}
      shadows={[]}
    >
      <Resident/>
      for flake in 0..28 {
        <circle
          class="flake"
          cx={50 + flake * 137 % 540}
          cy="-50"
          r={2 + flake % 2}
          style.animation-delay="{flake * 53 % 40 * 90}ms"
        />
      }
    </Scene>
  </Outlook>
}

view Resident() {
  <g class="resident" transform="translate({house_middle} {scene.ground_level})">
    <path class="hall" d="M-15 2v-35a15 14 0 0 1 30 0v35z"/>
    <path class="arm" d="M6-22l8-4l3-9"/>
    <path class="dress" d="M-11 2l4-24q7-5 14 0l4 24z"/>
    <path class="shawl" d="M-9-21q9-9 18 0l-9 10z"/>
    <circle class="hair" cy="-40" r="3.4"/>
    <circle class="hair" cy="-32.5" r="6.8"/>
    <circle class="face" cy="-30.5" r="5.4"/>
    <path class="features" d="M-2-31.6v.6M2-31.6v.6M-2-28.4q2 1.6 4 0"/>
  </g>
}
