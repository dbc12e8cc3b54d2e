// The names of things, as they're shown all over the page.
import icons { Icon }
import ./code { Message }

pub view MessageIcon(message: Message) {
  match message {
    :well => <Icon name={icons.sun}/>
    :tea => <Icon name={icons.coffee}/>
    :shopping => <Icon name={icons.milk}/>
    :cat => <Icon name={icons.cat}/>
    :doctor => <Icon name={icons.stethoscope}/>
  }
}

pub view MessageName(message: Message) {
  <span class="message-name"><MessageIcon message={message}/>{message.words}</span>
}
