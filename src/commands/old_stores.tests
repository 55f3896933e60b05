// Stores that earlier versions of the program wrote.
import codec
import server/scenarios { run_command, write_file }
import ./shop {
  count_records_of_jam, is_refused, one_sale, prints, run_script, sell, spoil_last_sale,
  store_files, with_shop,
}

// What `a add # 2 5`, `a add tea 1 50` and `a commit` saved, when an item could be called #.
const log_with_hash_item =
  "0a323138343231333439362031200a0a3537323035323035392031352082d8c745e4a202cc39deac"
    + "826463846dfb4a024123826463846d18320143746561010a0a373530303339313330203d36340a"

// A sale of two kinds of milk, from when the name of one could begin with a byte-order mark.
const log_with_marked_item =
  "0a323138343231333439362031200a0a3138363534303738362031352082d8c745e4a203cc39c245"
    + "deac826463846dfb4a02826463846d000047efbbbf6d696c6b826463846d183201826463846d0000"
    + "446d696c6b010a0a33343039393537313536203d38370a"

// What `a add oil 2 5`, `a add tea 1 50` and `a commit` saved, when a record had no refunds.
const log_from_before_refunds =
  "0a323138343231333439362031200a0a313432363231343933362031352082d8c745e4a202cc39de"
    + "ac826463846dfb4a02436f696c826463846d18320143746561010a0a31303731393234313432203d"
    + "36370a"

// A sale of three teas, and then a refund of one, from when a run wrote no seal.
const log_from_before_seals =
  "0a323138343231333439362031200a0a333430363335343631392031352082d8c745e4a203cc39c2"
    + "45deac826463846d189603826463846d000043746561826463846d0000826463846d183201437465"
    + "61020a0a323132313538303131203d38330a"

fn write_log(hex: Str) {
  write_file("shop/sales.0", codec.from_hex(hex) else panic("it's hex"))
}

test "old sales of an item called # still count and show" with scenarios {
  with_shop(checkpoints: :frequent, () => {
    write_log(log_with_hash_item)
    expect run_script(["r report cents 0 #", "r finish"])
      == prints(["r reports cents 60, between 60 and 60, charged 0 of 0"])

    // They're carried through a checkpoint too.
    expect sell(5) == 5 and count_records_of_jam() < 5
    expect run_command("show shop") == prints([
      "#: units 2, cents 10",
      "jam: units 5, cents 350",
      "tea: units 6, cents 300",
      "in all: sales 6, units 13, cents 660",
    ])
  })
}

test "old sales of an item with a byte-order mark still count and show" with scenarios {
  with_shop(() => {
    write_log(log_with_marked_item)
    expect run_script(["r report cents 0", "r finish"])
      == prints(["r reports cents 60, between 60 and 60, charged 0 of 0"])
    expect run_command("show shop") == prints([
      "milk: units 1, cents 50",
      "\u{feff}milk: units 2, cents 10",
      "in all: sales 1, units 3, cents 60",
    ])
  })
}

test "sales that were saved before there were refunds can be refunded" with scenarios {
  with_shop(checkpoints: :frequent, () => {
    write_log(log_from_before_refunds)
    expect run_script(["a refund tea 1 50", "a refund tea 1 0", "a commit"]) == prints([
      "a can't refund tea 1 0: units 0, cents 0 left",
      "a commits sale 2: units -1, cents -50, after refunds of units 1, cents 50",
    ])
    expect run_command("show shop") == prints([
      "oil: units 2, cents 10",
      "tea: units 0, cents 0, after refunds of units 1, cents 50",
      "in all: sales 2, units 2, cents 10, after refunds of units 1, cents 50",
    ])
  })
}

test "a store from before there were seals gets one from a run, and not from show" with scenarios {
  with_shop(() => {
    write_log(each(log_from_before_refunds, log_from_before_seals))
    unsealed = store_files()
    expect run_command("show shop").exit_code == 0 and store_files() == unsealed

    expect run_command("run shop", input: one_sale.repeat(40)).exit_code == 0
    spoil_last_sale(0)
    expect is_refused(run_command("show shop"))
  })
}
