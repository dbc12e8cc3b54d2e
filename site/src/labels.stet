// The names of things, as they're shown all over the page.
import icons { Icon }
import ./code { Message, Pair }
import ./workings { Verdict }

pub view MessageIcon(message: Message) {
  match message {
    :well => <Icon name={icons.sun}/>
    :tea => <Icon name={icons.coffee}/>
    :shopping => <Icon name={icons.milk}/>
    :cat => <Icon name={icons.cat}/>
    :doctor => <Icon name={icons.stethoscope}/>
  }
}

pub view MessageName(message: Message) {
  <span class="message-name"><MessageIcon message={message}/>{message.words}</span>
}

pub view PairIcons(pair: Pair) {
  <span class="pair-icons">
    <MessageIcon message={pair.first}/><MessageIcon message={pair.second}/>
  </span>
}

pub view VerdictMark(verdict: Verdict) {
  match verdict {
    :open => {}
    :kept => <Icon name={icons.check}/><span class="sr-only">"Your table agrees."</span>
    :broken => <Icon name={icons.x}/><span class="sr-only">"Your table disagrees."</span>
  }
}
