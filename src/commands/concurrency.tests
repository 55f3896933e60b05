// Two commands on one store at the same time.
import server/scenarios { check_concurrent, run_command, write_file }
import ./shop {
  count_records_of_jam, exchange, one_exchange, one_sale, sale_of_teas, sell, with_shop,
}

test "two commands at once act as if one ran after the other" with scenarios {
  with_shop(() => {
    write_file("tea", "a add tea 1 50\na commit\n")
    write_file("jam", "b add jam 1 70\nb commit\n")
    check_concurrent(
      each("run shop tea", "show shop"),
      each("run shop jam", "show shop"),
      reads: ["show shop"],
      busy: ["another run has the store open"],
    )
  })
}

test "show works wherever a run's checkpoint overtakes it" with scenarios {
  with_shop(checkpoints: :frequent, () => {
    expect sell(3) == 3
    write_file("sale", one_sale)

    // There are no `busy` words, so neither may give way to the other.
    if each(true, false) {
      check_concurrent("show shop", "run shop sale", reads: ["show shop"])
    } else {
      check_concurrent("run shop sale", "show shop", reads: ["show shop"])
    }
  })
}

// The test of a checkpoint that overtakes `show` among refunds relies on this.
test "with frequent checkpoints, the third exchange after the sale of teas sets one off"
    with scenarios {
  with_shop(checkpoints: :frequent, () => {
    expect run_command("run shop", input: sale_of_teas).exit_code == 0
    expect exchange(2) == 2 and exchange(1) == 1 and count_records_of_jam() == 1
  })
}

test "show never meets a refund without its sale, wherever a checkpoint overtakes it"
    with scenarios {
  with_shop(checkpoints: :frequent, () => {
    expect run_command("run shop", input: sale_of_teas).exit_code == 0

    expect exchange(2) == 2 and count_records_of_jam() == 3
    write_file("exchange", one_exchange)
    if each(true, false) {
      check_concurrent("show shop", "run shop exchange", reads: ["show shop"])
    } else {
      check_concurrent("run shop exchange", "show shop", reads: ["show shop"])
    }
  })
}
