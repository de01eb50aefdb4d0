// The command's report with --min-gain, --min-z or --sort.
import server/scenarios { run_command }
import ../main { bakery, expect_report, repeated, with_tool }

with scenarios

test "sorting alone adds the columns, and sets nothing aside" {
  input = repeated([(3, "gin,tonic,limes"), (2, "tonic"), (1, "gin,tonic"), (1, "limes")])
  stdout = """
    Read 7 receipts with 3 products.
    Found 7 sets of up to 4 products on at least 2 receipts.
    Kept 5 rules.

    lift  gain     z  together    out of   share   overall  rule
    1.75  1.33  1.73         3         3  100.0%         4  tonic and limes suggest gin
    1.17  1.17  1.25         4         6   66.7%         4  tonic suggests gin
    1.17  1.17  1.25         4         4  100.0%         6  gin suggests tonic
    1.31  1.31  1.10         3         4   75.0%         4  gin suggests limes
    1.31  1.31  1.10         3         4   75.0%         4  limes suggests gin

    """
  expect_report("-m 2 --sort z", input, stdout)
}

test "a gain that's exactly at its bar is kept" {
  stdout = """
    Read 12 receipts with 7 products.
    Found 9 sets of up to 4 products on at least 4 receipts.
    Kept 1 rule.
    Set aside 6 rules with a gain under 1.75.

    lift  gain     z  together    out of   share   overall  rule
    2.40  1.75  2.65         4         4  100.0%         5  eggs and flour suggest sugar

    """
  expect_report("-m 4 --min-gain 1.75", bakery, stdout)
}

test "a z that's exactly at its bar is kept" {
  input = repeated([
    (4, "tea,jam"),
    (4, "gin,tonic"),
    (1, "gin"),
    (1, "tonic"),
    (2, "ham,eggs"),
    (1, "ham"),
    (1, "eggs"),
    (2, "milk"),
  ])
  stdout = """
    Read 16 receipts with 7 products.
    Found 10 sets of up to 4 products on at least 2 receipts.
    Kept 2 rules.
    Set aside 4 rules with a z under 4.00.

    lift  gain     z  together    out of   share   overall  rule
    4.00  4.00  4.00         4         4  100.0%         4  jam suggests tea
    4.00  4.00  4.00         4         4  100.0%         4  tea suggests jam

    """
  expect_report("-m 2 --min-z 4", input, stdout)
}

test "a z that only rounds up to its bar is set aside" {
  input = repeated([(2, "tea,jam"), (5, "milk")])
  stdout = """
    Read 7 receipts with 3 products.
    Found 4 sets of up to 4 products on at least 2 receipts.
    Kept 0 rules.
    Set aside 0 rules with a gain under 1.00.
    Set aside 2 rules with a z under 2.65.

    """
  expect_report("-m 2 --min-z 2.65 --min-gain 1", input, stdout)
}

test "both bars are counted, and each column is as wide as its widest entry" {
  input = repeated([
    (30, "tea,jam"),
    (6, "nori,rice,wasabi"),
    (2, "nori,rice"),
    (8, "nori"),
    (12, "rice"),
    (2, "wasabi"),
    (20, "milk,bread"),
    (15, "milk"),
    (15, "bread"),
    (2, "figs,brie"),
    (5, "figs"),
    (6, "brie"),
  ])
  stdout = """
    Read 123 receipts with 9 products.
    Found 16 sets of up to 4 products on at least 2 receipts.
    Kept 11 rules.
    Set aside 2 rules with a gain under 2.00.
    Set aside 2 rules with a z under 3.00.

     lift  gain      z  together    out of   share   overall  rule
     5.77  5.77   5.39         6        16   37.5%         8  nori suggests wasabi
     5.77  5.77   5.39         6         8   75.0%        16  wasabi suggests nori
     4.61  4.61   4.66         6        20   30.0%         8  rice suggests wasabi
     4.61  4.61   4.66         6         8   75.0%        20  wasabi suggests rice
     4.10  4.10  11.09        30        30  100.0%        30  jam suggests tea
     4.10  4.10  11.09        30        30  100.0%        30  tea suggests jam
     3.08  3.08   3.92         8        20   40.0%        16  rice suggests nori
     3.08  3.08   3.92         8        16   50.0%        20  nori suggests rice
     2.01  2.01   4.45        20        35   57.1%        35  bread suggests milk
     2.01  2.01   4.45        20        35   57.1%        35  milk suggests bread
    11.53  2.00   3.10         6         8   75.0%         8  rice and nori suggest wasabi

    """
  expect_report("-m 2 --min-gain 2 --min-z 3 --sort gain", input, stdout)
}

test "a bar may have zeros before it, and sifted rules quote odd names" {
  input = repeated([(2, `salt and vinegar,a\b`), (2, "\"a\tb\",we suggest"), (1, "\"a\tb\"")])
  stdout = """
    Read 5 receipts with 4 products.
    Found 6 sets of up to 4 products on at least 2 receipts.
    Kept 4 rules.
    Set aside 0 rules with a gain under 1.50.

    lift  gain     z  together    out of   share   overall  rule
    2.50  2.50  2.24         2         2  100.0%         2  a\\b suggests "salt and vinegar"
    2.50  2.50  2.24         2         2  100.0%         2  "salt and vinegar" suggests a\\b
    1.67  1.67  1.49         2         3   66.7%         2  "a\\u\{9}b" suggests "we suggest"
    1.67  1.67  1.49         2         2  100.0%         3  "we suggest" suggests "a\\u\{9}b"

    """
  expect_report("-m 2 --min-gain 001.5", input, stdout)
}

test "bars apply to an incomplete report" {
  stdout = """
    INCOMPLETE: the work limit was reached. Sets and rules of 2 or more products may be missing.
    Read 12 receipts with 7 products.
    Found 5 sets of up to 4 products on at least 4 receipts.
    Kept 0 rules.
    Set aside 0 rules with a z under 0.00.

    """
  with_tool(() => {
    result = run_command("-m 4 --max-work 0 --min-z 0", input: bakery)
    expect result.exit_code == 1 and result.stdout == stdout
  })
}
