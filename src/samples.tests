// The pictures in the owner's own examples, for main.tests. Their samples are letters and digits.

// An original with two finished pictures: a crop that has a comment, and one with a border.
pub fn small_original() -> Text { "P6 26 24 255\n" + small_rows.join("") }

pub fn cropped() -> Text {
  "P6\n# sRGB\n20 20\n255\n" + small_rows[3..23].map(row => row[12..72]).join("")
}

pub fn bordered() -> Text {
  edge = "~".repeat(180)
  pixels = small_rows.map(row => "~~~~~~{row}~~~~~~").join("")
  "P6 30 28 255\n{edge}{pixels}{edge}"
}

const small_rows: List<Text> = [
  "ptgUzEjfebzJ6sZWdoHIxrXl0gqn87b1PZqZrmktsO3U9224xf2MvQyGplpErf87038J1ta6sKT4t2",
  "WGmABMsBCkotq0ZcfcDOrHIPESvjRmeA6mOOCrlwBVLuOJm5ug1dTorWLN3phv7lsDbcwSf599sVR9",
  "ubusu9jXPA383NR0esNm5CsiqyM9kvKaxcDkxYZxsKgCnB6nhdddVkMRjMcIFLpuch1HsXAPmEmpCA",
  "FcoACpP4B1nFmccqqpHnXoA3qjud57uKhKz95PP3YTVcFyfBn73K587kvsQEZ5Pu0AHnPZRZrv7z9F",
  "e2r9OQmcz5NiX9rQ2d3kSODKEVz7ynZan7kaN4qhzZXYy4oJd48mkQMv05JXYE6HCbfcSMhFJ3qMXi",
  "cxfX4H5at1w0ef9IDynYtyoWF29zgeh6NZ4xGBA2TXCeO48mOt71EBhZJkx3klTjuF3vqI5aTkaPth",
  "IhFYTMEHeHpA2swoXl3OaRdN6uI66DY6Kt73GYCNNCzjqXMxQviBfMjRZNls58xmKYwRN4fezP75lv",
  "Pxult4bMbH8W1fZwZ09gklLFQK8eW79hlPER4VoNY1Qt27Sz4Mp5FTotxoVuIOHC5ZzGz0usCALaql",
  "5IDSJN0xz8yNbjGeD9O6wMYt6fWqEoO7E5MXej7peti8dkzYLRNJT9IqbHpkWgnc8ufhrd4PsN4OSl",
  "UjPA8i4TUfJxSaU4JjGAjn2tEGeykk34qGzIRt3zvkydBbr4Rbt9Yjfkh2M0aooJaE6TIl40CUT36R",
  "7Syv2l1HLmgEN56wt7P15AMVc0OnqL2ZQLtY5EO1vZ1f5p5u4gQScMuHE9w7flTcFHI0MTpcmRevYM",
  "6iSthG400G1ae2oNrN9b4UcaESjnxp4VVw0t2yOMzclAFeWG3GtJSsYnTTBulnbE4B7rvW6A8O71Au",
  "WNnqrGfbzqMsR6PiNWuf7YkNfSn77qQn4PFWhPvaDKnkfpH1ghZus3KLQj6VeQ2l5TVbWXZlRnqcLu",
  "OvVXM2xkkWnd9d8kR87dR5qT6QQ1Fg2mZizEMIFIuxBVz1cW6cljwospxK3m8NRwyxITh8omwlInbb",
  "hms0SUu8IF8c8tZUZzkiyNDwwaCSiCbVY7UTAnhvsMJd5fEkRHdl1NpMvMbUQbyBoZLiNcilMsoBVu",
  "IOxkUw7R1IQ9K7wqMv9IcIjxK32mFE1he4OMmkjJTiM1dI0w38fT8dY1MjIlqNdsE43rnPEWsHSW9d",
  "4is6AcawHM262xemBRfZBY6csm2R9m0lmT6V7ffa4a9sHHHBefHOvQkOmGSJdSdeiB9i5g9WHuGvQr",
  "iLLhLPNeM9akcXrIPBXtLw9WjHxIDpNCkEPLIbLJK9mq9LRKUM9SC8vktku9t2uTnIENsrx3Qkug3o",
  "Z5vO1mlCgtcHac38a4PRJlo6px9PzypOC8UBsGfvYcgldAazkBRVcJoxvGw4RiawxgWyKnFw7KBJUf",
  "zkfCyHnWbfsgiiDCVwW54AuzQt4Yz56UgZ6v4yG1eTFBTx4oK2Nk7BshvIcH4XO0RRpNlXEo4Hw7BC",
  "AI2QhF38a1SBWwE4VVrmjvxjqIT8K6QEXMYiF7yVEwNG0W8Y5cVZQBqLNSl4PIl2bD9R3Ktica0oXv",
  "ju0u1CKorYdQecChUVOpoEZIeINklma2mGYmo9aGEuwqKzKiTW66vQOShNqqgd3v5Td4XyenTpdFUy",
  "xe82WOT3f2jU50CTUBG0y6SgkjckODI37HE2Cx8KBp2OqrKarzSKv4SsY7TZhkGXm779kSXyQIiPlN",
  "ZmJ4eIVeZtbfGDRgPHarq0mXWmhZqLzrH6ragzxMZkVFM4Uv8TVm2F9pk8WkvUc7nmUID8HuiNk0xL",
]

// A sitting that's ordered again: a retouched master, and two cuts of it.
pub data Reorder { original: Text, master: Text, head: Text, wallet: Text }

pub fn reorder() -> Reorder {
  var rows = reorder_rows[1..25].map(row => copy row[3..81])
  for at, patch in reorder_retouching {
    rows[8 + at] = "{rows[8 + at][..24]}{patch}{rows[8 + at][54..]}"
  }

  Reorder {
    original: "P6 28 26 255\n" + reorder_rows.join(""),
    master: "P6 26 24 255\n" + rows.join(""),
    head: "P6\n# head and shoulders\n20 20\n255\n" + rows[2..22].map(row => row[9..69]).join(""),
    wallet: "P6 22 24 255\n" + rows.map(row => row[6..72]).join(""),
  }
}

const reorder_rows: List<Text> = [
  "gNSWPH8prVqsUeQCtDR3zzX6hqo35uwZqxZOOHjkJQQrkaPehMvbfrn2yzL7C5Mg3PR4hLLOOxl3gV3FGRmr",
  "CNnFZsGqgh0frrhbkVAhRHLfBERkIyDtFDBAM0gqEzpC3N8FeKjFTrKCb0Tz8BbwTKx8EqwtHmcOJEZqgygc",
  "mtbaLGsH7Zwqhc9jXmaoq3GqlpnMR6vsUW5xcJ6MV8YWkGP1mxFyp9yIJX6uF68NcpP7BEXvfqZgimdS7jnq",
  "FCiI5ydYgqTxIBAiCofjZUljbQ6oP3Q0w7MQ0JTcKADr9Eu7e3xdRP7PI0g63eB1h3d1P7keaYRtciy4Lja4",
  "CDY3FTHbsfrpsRLPGaJYpUa7w5h2hzyCswU7vbqis9KZXTt9nHL15Cb5PeCvKyYMBqRW9AmYby3TEpy0HhWo",
  "0pmq23epYfD3QJdbmRZRMPsXBDo5VeOeTTlTxDSmygMxEnWRwvFI1tdlNODi520rE5tIdjdHbRtFxOsxQ9Vl",
  "iZbnGXei4Lo53t2zLE0MZwlwp23JOwv0HBhact35rktmZYmhG2Vo7ysMChyXhCXMWZeT0I07pdLInIIWLymI",
  "fix3OE1hfXV8f3JLoo58giEJEuyGePQ44xh5Gv2rkDETXgOwcICuaWdIympIgwGSY77k6rBdlW9eBOvE0mJ4",
  "84S48BjW8JIWSAtTpZsnkS9PhqpGOdnjnzqhooamVRQXtc5rJpov9iodZr0laJ20AOGr8FCXpVdF4jDnTUPq",
  "977mGL6Pt7hFOzbEIuBusIu1IeZPavepk9mCqCF7TyWyazKp2TesfGMKnXQVHE88Z848ATZDvxy3KETVqyrx",
  "lbiUshF0U71P8FQdoE7bdiAP7W2lMm3Slycnsi71cuueG9n73bgUfJXaWoJAj4dvvKMZANA1NbOIEb52db9g",
  "TBmNMaZOigtubcIUm1DXQulps9r089EAm4FRVYnGlYNForEkcfRyvFllYLHBuP758sBXIvadwcIGYpbJb6dv",
  "eHWYkWvMFyVyKivzmhiZI5yz2mth35TwOeMtOG5rQJs9Cpc7V4MOChy4hyyvh8vfsPVot30n1guFTD6WdrJs",
  "Js8J6ivJ907StqREfgCE9WratP86yr3uTRjjfrMN4H3k7mWFM38mTRZIzryAu0gg7JGEuhoAk5zCb7KUZU3Q",
  "7Wq2ZWwMTtEBV9zr9qD0ZzlsUXnDAUyQJKCrl75c4EsigGoc8Xb9UkK81723hL7j0hJpFSnKkS3ncE3ui9bK",
  "ZSACKhkgFokVMmuEWvki5xqFq6GXoB2sWpqwHHQGecmCz2KseMbTJbQ06QZDFPE28UomexA5H7QaiuTzsL8s",
  "ZBX3cadycdCpcJjdKrDjqhjQrJguYp7s06ekMA2XzIXDasH4VKBQgKJZ4seUbkYNvTUMdCg0VA0eIjLj5XAe",
  "L91KQec85QoxJpo7iOe54poTnKlvsL8EnKlddTygz0684rUDhZzFCub6wWpH10cU0iwubAnHzbG8Xricdnpg",
  "g8WGomXuhqOCouNOVnSRL66WCfDEP0heU8vhagJaa2SbdEyLlET6M2aZzUky5XoqQkC1BwI9qZP6MhZE05gV",
  "0HuIdK2mBH6IwGuy7LnI3YJvD3asVKd83XHgKxyRJgfkZIStfGSF0ZPfbpQQuXlDx35FYnDd3yHWjLTi3QRk",
  "sMEWiApRek9UUQF7RYSVEzqmFWIjyFowLyPOoLihW4nUZ0XUJyWLYDl1hk8ietVKN8o4RWxPUWAt7cULSnkD",
  "XX73i67BoQHNZjRSyx5FkX0r1PhmyigqwKzfkNDI1DQZtSh1hc05qjJvmaStf7ECCEGJnaRW9MnMe6rjvV39",
  "c3ceIuDSnYRtzH9Yn3HligW9I4qVrGmQZotlqnzrrzoGRrdwtZqZ6qTK5g5OGNrlK1XN9UrUjFXWWUoMCmlc",
  "Dv5qzwh3sGGcJkGhT656YKxD2qRMJgSVQZbwnajvZVW7v12PfyVAJE6sXwFwsCnDxm1C1dPOQ1cuRCC9O14S",
  "CKW9ZEaNm4sweBUQsTdSPAzrEX1UnH7qSecH603HV7B83a4tCIZxAmdF2ox8VsqzkImP6fv70KJw91ng5c9R",
  "tvoZGYMCkJnW0f5GhcEnIholY6bbkFjeJa47OGj20OiK8Xda8n0R4QmGzmRcKVUecepQRViQ1ZqZTait6esh",
]

// What the master has in place of the original, from (8, 8).
const reorder_retouching: List<Text> = [
  "1UxyE4jbrDDQx5RJ38ZVuNCbXzHfBH",
  "8nqLSvw1OQWc4tZzG2LtRGWU7Lb9bZ",
  "9aPXgctFiGuEjYU0jkD0dizkquIPqV",
  "nww38yKkbVdxu4XqUmSmFzCEdVQxOr",
  "xIjOqLZHflMxXTVcxSREnEr7O7hsGe",
  "RDc7cWZ9YE9dhQ1SK2Jpl3xvmzbySz",
  "gJfMYe0fgcCQjLvODs7vDGTxmWk3D5",
  "slp5jC0yZwhPRCdeTeZNgQHqSuWoTd",
]
