// A small site, on which the catalog's rules are tried.

// Each file's row in the catalog, without any rules.
pub const orders_row = "ORDERS,3,1024,800,4"
pub const customers_row = "CUSTOMERS,5,512,400,0"
pub const history_row = "HISTORY,2,2048,1600,6"
pub const codes_row = "CODES,1,512,400,0"

// In the exports, each word is a record's length and accesses.
const orders = """
  190,12 226,20 345,78 158,21 4536,20 366,10 5040,170 312,24 214,160 216,18 219,39 287,182 401,14
  205,11 186,13 363,21 399,29 326,11 301,147 222,22 201,13 352,21 302,18 267,158 163,9 327,49 300,12
  311,37 304,16 287,17 5244,12 396,12 392,16 3324,11 320,18 295,26 311,15 3444,38 203,11 389,11
  226,14 2088,208 376,70 337,97 197,49 231,20 246,175 265,45 182,18 212,11 1872,55 365,13 353,39
  442,18 216,23 322,15 167,9 412,11 243,12 274,239 4956,11 438,48 410,13 302,26 211,21 208,14 238,27
  411,194 210,9 384,40 352,10 253,13 295,37 367,49 423,12 330,24 252,11 331,10 190,72 1932,11 386,26
  334,24 321,86 230,16 427,32 386,218 351,67 4980,36 446,67 200,12
  """

const customers = """
  655,44 263,5 526,6 498,20 418,5 672,6 425,57 237,11 396,7 477,69 371,7 674,18 627,5 632,4 384,4
  297,5 432,7 641,4 384,4 432,4 550,15 371,20 633,4 364,5 451,5 489,16 455,6 258,5 633,5 251,13
  326,28 460,14 319,8 6564,10 302,34 7848,5 234,4 295,5 4776,3 3516,10 501,27 4512,8 569,4 565,5
  437,5 367,8 618,6 401,22 656,6 4956,6 288,59 297,5 453,4 672,8 337,6 585,13 415,104 240,27 550,30
  306,15
  """

const history = """
  516,3 772,13 359,4 514,2 935,1 455,1 716,1 394,2 6720,1 680,1 849,3 910,1 965,7 501,2 788,2 620,2
  758,1 1000,1 819,1 1025,2 849,1 751,13 947,10 910,7 555,1 380,17 852,1 1036,1 566,2 371,3 777,17
  957,1 977,2 714,2 741,1 704,1 516,1 714,29 640,24 781,14 789,1 596,1 365,1 1024,2 764,3 568,2
  560,1 368,1 567,1 517,2 838,3 583,2 948,3 805,2 507,2 483,1 478,1 799,3 440,1 539,2 643,1 5508,1
  965,2 1015,5 871,1 713,3 509,2 550,17 982,1 977,2
  """

// The keys are numbered from 1.
fn export_of(prefix: Str, records: Str) -> Text {
  var text = "key,length,accesses\n"
  for i, record in records.words().list() { text.add("{prefix}{i + 1},{record}\n") }
  text
}

// Returns each file's name and export.
pub fn exports() -> List<(Text, Text)> {
  [
    ("ORDERS", export_of("O", orders)),
    ("CUSTOMERS", export_of("C", customers)),
    ("HISTORY", export_of("H", history)),
    ("CODES", "key,length,accesses\nA,20,50\nB,25,40\nC,30,9\n"),
  ]
}
