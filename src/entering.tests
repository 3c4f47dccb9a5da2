import test_tabs { css }
import server/scenarios { kill, start }
import ./account { joined }
import ./inventory
import ./main { play }

with scenarios

test "a skipper adds a boat, which is still there after a restart" with test_tabs {
  play(() => {
    tab = joined("kari").open_tab("/")
    tab.type("Boat's name", "Havørn")
    tab.type("Registration mark", "N-45-V")
    tab.click("Add boat")
    kill()
    start([])
    tab.reload()
    expect tab.texts(css("main li")) == ["Havørn N-45-V"]
    expect joined("ola").send(Server.inventory.mine()).boats.is_empty()
  })
}
