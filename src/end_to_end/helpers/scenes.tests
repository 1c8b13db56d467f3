// The databases that tests begin with. Each is made by the real main, on a simulated machine.
import server/scenarios { CommandResult, run_command, write_file }
import ../../main
import ./commands { load_rows, overlay, run_all }

pub const items = "sku,kind,price\na,tool,9.50\nb,toy,4.00\nc,tool,20\n"

pub const repriced = "sku,kind,price\na,tool,9.75\nb,toy,4.00\nc,tool,20\n"

pub fn with_catalog(scene: fn()) {
  scenarios.run(main.main, autostart: false, files: [("items.csv", items)], () => {
    expect overlay("init items.csv") == "made a database of 3 rows\n"
    scene()
  })
}

pub fn hammer_at(price: Str) -> Text { "sku,kind,price\nhammer,tool,{price}\nkite,toy,4.00\n" }

pub fn with_hammer_and_kite(scene: fn()) {
  scenarios.run(main.main, autostart: false, () => {
    write_file("items.csv", hammer_at("9.50"))
    expect overlay("init items.csv") == "made a database of 2 rows\n"
    scene()
  })
}

pub fn with_two_prices(scene: fn()) {
  with_hammer_and_kite(() => {
    run_all(["start sale", "start other"])
    run_all(["put sale items hammer --set price=1.00", "put other items hammer --set price=7.00"])
    scene()
  })
}

// "counts" is on "sale", and they've changed two prices differently.
pub fn with_clashing_trials(scene: fn()) {
  header = "sku,kind,price,stock"
  scenarios.run(main.main, autostart: false, () => {
    write_file("items.csv", "{header}\nhammer,tool,9.50,10\nkite,toy,4.00,5\nsaw,tool,12.00,3\n")
    run_all(["init items.csv", "start sale", "start counts --on sale"])
    load_rows("sale", "items", [
      header,
      "hammer,tool,8.55,10",
      "kite,toy,3.00,5",
      "saw,tool,10.80,3",
      "yoyo,toy,2.00,7",
    ])
    load_rows("counts", "items", [
      header,
      "hammer,tool,9.50,8",
      "kite,toy,3.50,4",
      "rope,tool,1.25,40",
      "yoyo,toy,2.50,7",
    ])
    scene()
  })
}

pub fn numbered_items(first: Int, end: Int, price: Str) -> Text {
  lines = List.filled_by(end - first, n => "{(first + n).zero_pad(3)},{"k".repeat(200)},{price}\n")
  "sku,kind,price\n" + lines.join("")
}

// The trial "sale" is stacked on another, changes several pages and adds some. It has a trial on
// it, and siblings with and without their own copies.
pub fn with_trials(scene: fn()) {
  files = [("items.csv", numbered_items(0, 24, "1")), ("more.csv", numbered_items(12, 44, "2"))]
  scenarios.run(
    main.main,
    autostart: false,
    files: files.map(((name, text)) => (name, text.bytes)),
    () => {
      run_all(["init items.csv", "start idle", "start busy", "put busy items 020 --set price=7"])
      run_all(["start lower", "put lower items 001 --set price=8", "start sale --on lower"])
      run_all(["load sale items more.csv", "start above --on sale"])
      scene()
    },
  )
}

// In `with_trials`, this stops with some sectors folded and some still to go.
pub const pause_fold = "accept sale --step-size 10 --steps 3"

// The layers of `with_trials`, and one that tests often start afterward.
pub const layer_names: List<Text> = ["base", "idle", "busy", "lower", "sale", "above", "later"]

pub fn every_layer() -> List<CommandResult> {
  layer_names.map(name => run_command("db rows {name} items"))
}

pub fn every_layer_and_starting_point() -> List<CommandResult> {
  every_layer() + layer_names.map(name => run_command("db changes {name} --own"))
}
