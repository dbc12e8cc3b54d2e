// The frame round a view of the house, with a heading, a caption and a tab for each message.
import widgets/tabs
import ./code { Message }
import ./labels { MessageIcon }
import ./session { session }

pub view Outlook(play: session, caption: Str, heading: view(), children: view(), ...div) {
  <div class="outlook" ...>
    <header>heading()</header>
    <tabs.Panel id="outlook" class="panel">
      children()
      <p class="caption">{caption}</p>
    </tabs.Panel>
    <tabs.Tabs
      id="outlook"
      class="messages"
      aria-label="The message to show"
      items={Message.all}
      selected={play.picture.shown}
      on.select={play.picture.show(value)}
    >
      view label(message) {
        <MessageIcon message={message}/><span>{message.words}</span>
      }
    </tabs.Tabs>
  </div>
}
