import test_tabs { css }
import server/scenarios
import ./bins
import ./main { play }
import ./helpers/users { invited, joined }

test "a leader loads the example, once, and a member can't" with scenarios, test_tabs {
  play(() => {
    ((lea, _), ann) = (invited("lea", :leader), joined("ann"))
    expect not ann.open_tab("/").is_visible("Load an example")
    expect ann.send(Server.sample.load()) fails e and e.kind is :forbidden

    tab = lea.open_tab("/")
    tab.click("Load an example")
    expect tab.texts(css("h1")) == ["Example 6204"] and tab.is_visible("What to assemble")
    expect lea.send(Server.sample.load()) fails e and e.message.contains("already a model")
    expect lea.send(Server.bins.list(1)).size == 15
  })
}
