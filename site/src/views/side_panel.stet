// The panel beside the cutaway.
import widgets/tabs
import ../desk
import ../rules/generator { Year }
import ./commands { Commands }
import ./log { FlightLog }
import ./offers { HeaterTip, Offers }
import ./order { SwitchingOrder }
import ./outlook { Outlook }
import ./planner { Planner }
import ./verdict { Verdict }

table Topic | label: Str {
  outlook   | "Outlook"
  offers    | "Trade-offs"
  order     | "Switching order"
  plan      | "Plan"
  log       | "Log"
}

pub view SidePanel() {
  var topic = Topic.outlook

  fn send() {
    desk.send_draft()
    @topic = :order
  }

  fn fly(year: Year) {
    desk.fly_to(year)
    if desk.is_last_year { @topic = :log } else if @topic == :order { @topic = :outlook }
  }

  <aside class="side-panel" aria-label="Forecast and commands">
    <div class="summary">
      <Verdict/>
      <HeaterTip/>
    </div>
    <Commands on.send={send()} on.fly={fly(value)}/>
    <tabs.Tabs
      id="topics"
      aria-label="Topics"
      items={Topic.all}
      selected={@topic}
      on.select={@topic = value}
    >
      view label(item) { {item.label} }
    </tabs.Tabs>
    <tabs.Panel id="topics" class="topic">
      match @topic {
        :outlook => <Outlook/>
        :offers => <Offers/>
        :order => <SwitchingOrder/>
        :plan => <Planner/>
        :log => <FlightLog/>
      }
    </tabs.Panel>
  </aside>
}
