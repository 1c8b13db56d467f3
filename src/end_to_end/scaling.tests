// Multiplying numbers with `update --scale`, and rounding them.
import server/scenarios { CommandResult, run_command, write_file }
import ../amounts
import ../main
import ./helpers/commands { overlay, refusal, run_all }
import ./helpers/disk { snapshot }
import ./helpers/scenes { hammer_at, with_catalog, with_hammer_and_kite }

test "an update sets and scales the rows that it selects" with scenarios {
  with_catalog(() => {
    run_all(["start sale", "put sale items d --set kind=tool"])
    expect overlay("update sale items --where kind=tool --scale price=1.075") == "changed 2 rows\n"
    expect overlay("rows sale items")
      == "sku,kind,price\na,tool,10.21\nb,toy,4.00\nc,tool,22\nd,tool,\n"
    expect overlay("update sale items --set kind=toy --scale price=1 --places 2")
      == "changed 3 rows\n"
    expect overlay("rows sale items")
      == "sku,kind,price\na,toy,10.21\nb,toy,4.00\nc,toy,22.00\nd,toy,\n"
  })
}

test "an update that can't scale one row changes none" with scenarios {
  with_catalog(() => {
    run_all(["start sale", "put sale items c --set price=ask"])
    before = overlay("rows sale items")
    expect refusal("update sale items --scale price=2")
      == "can't scale the price of c: ask isn't a number, or needs too many digits"
    expect refusal("update sale items --scale price=x")
      == "the factor x isn't a number such as 1.05"
    expect overlay("rows sale items") == before
  })
}

test "--places needs --scale" with scenarios {
  with_hammer_and_kite(() => {
    run_all(["start sale"])
    result = run_command("db update sale items --set price=3 --places 2")
    expect (result.exit_code, result.stdout) == (2, "")
    expect result.stderr.contains("--places needs --scale")
    expect overlay("changes sale") == ""

    expect overlay("update sale items --where kind=tool --set price=3 --scale price=1 --places 2")
      == "changed 1 row\n"
    expect overlay("accept sale") == "accepted sale\n"
    expect overlay("rows base items") == hammer_at("3.00")
  })
}

test "a price isn't silently left uncut" with scenarios {
  scenarios.run(main.main, autostart: false, () => {
    write_file("items.csv", "sku,price\nfree,0\nhammer,9.5\nkite,4\nsaw,12\n")
    run_all(["init items.csv", "start sale"])
    expect refusal("update sale items --scale price=0.9")
      == "can't scale the price of kite: it would round back to 4. Give --places to say how to round"
    expect overlay("update sale items --scale price=1") == "changed 0 rows\n"
    expect overlay("update sale items --where sku=kite --scale price=0.9 --places 0")
      == "changed 0 rows\n"
    expect overlay("update sale items --scale price=0.5") == "changed 3 rows\n"
    expect overlay("rows sale items") == "sku,price\nfree,0\nhammer,4.8\nkite,2\nsaw,6\n"
  })
}

test "several factors for a column leave it the same only if they cancel out" with scenarios {
  tenths = [each(-10, 5, 9, 11, 19, 20), each(-10, 5, 9, 11, 19, 20)]
  price = each(0, 4, 20, 1000)
  with_catalog(() => {
    run_all(["start sale", "put sale items z --set price={price}"])
    files = snapshot()
    scales = tenths.map(units => "--scale price={amounts.Amount { units, places: 1 }.text()}")
    result = run_command("db update sale items --where sku=z {scales.join(" ")}")
    if price == 0 or tenths[0] * tenths[1] == 100 {
      expect result == CommandResult { stdout: "changed 0 rows\n" }
    } else if price == 1000 or snapshot() != files {
      expect result == CommandResult { stdout: "changed 1 row\n" }
    } else {
      expect result.exit_code == 1 and result.stderr.contains("of z: it would round back")
    }
  })
}
