// The panel beside the cutaway.
import widgets/tabs
import ../desk
import ./commands { Commands }
import ./offers { HeaterTip, Offers }
import ./order { SwitchingOrder }
import ./outlook { Outlook }
import ./verdict { Verdict }

table Topic | label: Str {
  outlook   | "Outlook"
  offers    | "Trade-offs"
  order     | "Switching order"
}

pub view SidePanel() {
  var topic = Topic.outlook

  fn send() {
    desk.send_draft()
    @topic = :order
  }

  <aside class="side-panel" aria-label="Forecast and commands">
    <div class="summary">
      <Verdict/>
      <HeaterTip/>
    </div>
    <Commands on.send={send()}/>
    <tabs.Tabs
      id="topics"
      aria-label="Topics"
      items={Topic.all}
      selected={@topic}
      on.select={@topic = value}
    >
      view label(item) { {item.label} }
    </tabs.Tabs>
    <tabs.Panel id="topics" class="topic">
      match @topic {
        :outlook => <Outlook/>
        :offers => <Offers/>
        :order => <SwitchingOrder/>
      }
    </tabs.Panel>
  </aside>
}
