// The pictures in the owner's own examples, for main.tests. Their samples are letters and digits.

// An original with two finished pictures: a crop that has a comment, and one with a border.
pub fn small_original() -> Text { "P6 26 24 255\n" + small_rows.join("") }

pub fn cropped() -> Text {
  "P6\n# sRGB\n20 20\n255\n" + small_rows[3..23].map(row => row[12..72]).join("")
}

pub fn bordered() -> Text {
  edge = "~".repeat(180)
  pixels = small_rows.map(row => "~~~~~~{row}~~~~~~").join("")
  "P6 30 28 255\n{edge}{pixels}{edge}"
}

const small_rows: List<Text> = [
  "ptgUzEjfebzJ6sZWdoHIxrXl0gqn87b1PZqZrmktsO3U9224xf2MvQyGplpErf87038J1ta6sKT4t2",
  "WGmABMsBCkotq0ZcfcDOrHIPESvjRmeA6mOOCrlwBVLuOJm5ug1dTorWLN3phv7lsDbcwSf599sVR9",
  "ubusu9jXPA383NR0esNm5CsiqyM9kvKaxcDkxYZxsKgCnB6nhdddVkMRjMcIFLpuch1HsXAPmEmpCA",
  "FcoACpP4B1nFmccqqpHnXoA3qjud57uKhKz95PP3YTVcFyfBn73K587kvsQEZ5Pu0AHnPZRZrv7z9F",
  "e2r9OQmcz5NiX9rQ2d3kSODKEVz7ynZan7kaN4qhzZXYy4oJd48mkQMv05JXYE6HCbfcSMhFJ3qMXi",
  "cxfX4H5at1w0ef9IDynYtyoWF29zgeh6NZ4xGBA2TXCeO48mOt71EBhZJkx3klTjuF3vqI5aTkaPth",
  "IhFYTMEHeHpA2swoXl3OaRdN6uI66DY6Kt73GYCNNCzjqXMxQviBfMjRZNls58xmKYwRN4fezP75lv",
  "Pxult4bMbH8W1fZwZ09gklLFQK8eW79hlPER4VoNY1Qt27Sz4Mp5FTotxoVuIOHC5ZzGz0usCALaql",
  "5IDSJN0xz8yNbjGeD9O6wMYt6fWqEoO7E5MXej7peti8dkzYLRNJT9IqbHpkWgnc8ufhrd4PsN4OSl",
  "UjPA8i4TUfJxSaU4JjGAjn2tEGeykk34qGzIRt3zvkydBbr4Rbt9Yjfkh2M0aooJaE6TIl40CUT36R",
  "7Syv2l1HLmgEN56wt7P15AMVc0OnqL2ZQLtY5EO1vZ1f5p5u4gQScMuHE9w7flTcFHI0MTpcmRevYM",
  "6iSthG400G1ae2oNrN9b4UcaESjnxp4VVw0t2yOMzclAFeWG3GtJSsYnTTBulnbE4B7rvW6A8O71Au",
  "WNnqrGfbzqMsR6PiNWuf7YkNfSn77qQn4PFWhPvaDKnkfpH1ghZus3KLQj6VeQ2l5TVbWXZlRnqcLu",
  "OvVXM2xkkWnd9d8kR87dR5qT6QQ1Fg2mZizEMIFIuxBVz1cW6cljwospxK3m8NRwyxITh8omwlInbb",
  "hms0SUu8IF8c8tZUZzkiyNDwwaCSiCbVY7UTAnhvsMJd5fEkRHdl1NpMvMbUQbyBoZLiNcilMsoBVu",
  "IOxkUw7R1IQ9K7wqMv9IcIjxK32mFE1he4OMmkjJTiM1dI0w38fT8dY1MjIlqNdsE43rnPEWsHSW9d",
  "4is6AcawHM262xemBRfZBY6csm2R9m0lmT6V7ffa4a9sHHHBefHOvQkOmGSJdSdeiB9i5g9WHuGvQr",
  "iLLhLPNeM9akcXrIPBXtLw9WjHxIDpNCkEPLIbLJK9mq9LRKUM9SC8vktku9t2uTnIENsrx3Qkug3o",
  "Z5vO1mlCgtcHac38a4PRJlo6px9PzypOC8UBsGfvYcgldAazkBRVcJoxvGw4RiawxgWyKnFw7KBJUf",
  "zkfCyHnWbfsgiiDCVwW54AuzQt4Yz56UgZ6v4yG1eTFBTx4oK2Nk7BshvIcH4XO0RRpNlXEo4Hw7BC",
  "AI2QhF38a1SBWwE4VVrmjvxjqIT8K6QEXMYiF7yVEwNG0W8Y5cVZQBqLNSl4PIl2bD9R3Ktica0oXv",
  "ju0u1CKorYdQecChUVOpoEZIeINklma2mGYmo9aGEuwqKzKiTW66vQOShNqqgd3v5Td4XyenTpdFUy",
  "xe82WOT3f2jU50CTUBG0y6SgkjckODI37HE2Cx8KBp2OqrKarzSKv4SsY7TZhkGXm779kSXyQIiPlN",
  "ZmJ4eIVeZtbfGDRgPHarq0mXWmhZqLzrH6ragzxMZkVFM4Uv8TVm2F9pk8WkvUc7nmUID8HuiNk0xL",
]

// A sitting that's ordered again: a retouched master, and two cuts of it.
pub data Reorder { original: Text, master: Text, head: Text, wallet: Text }

pub fn reorder() -> Reorder {
  var rows = reorder_rows[1..25].map(row => copy row[3..81])
  for at, patch in reorder_retouching {
    rows[8 + at] = "{rows[8 + at][..24]}{patch}{rows[8 + at][54..]}"
  }

  Reorder {
    original: "P6 28 26 255\n" + reorder_rows.join(""),
    master: "P6 26 24 255\n" + rows.join(""),
    head: "P6\n# head and shoulders\n20 20\n255\n" + rows[2..22].map(row => row[9..69]).join(""),
    wallet: "P6 22 24 255\n" + rows.map(row => row[6..72]).join(""),
  }
}

const reorder_rows: List<Text> = [
  "gNSWPH8prVqsUeQCtDR3zzX6hqo35uwZqxZOOHjkJQQrkaPehMvbfrn2yzL7C5Mg3PR4hLLOOxl3gV3FGRmr",
  "CNnFZsGqgh0frrhbkVAhRHLfBERkIyDtFDBAM0gqEzpC3N8FeKjFTrKCb0Tz8BbwTKx8EqwtHmcOJEZqgygc",
  "mtbaLGsH7Zwqhc9jXmaoq3GqlpnMR6vsUW5xcJ6MV8YWkGP1mxFyp9yIJX6uF68NcpP7BEXvfqZgimdS7jnq",
  "FCiI5ydYgqTxIBAiCofjZUljbQ6oP3Q0w7MQ0JTcKADr9Eu7e3xdRP7PI0g63eB1h3d1P7keaYRtciy4Lja4",
  "CDY3FTHbsfrpsRLPGaJYpUa7w5h2hzyCswU7vbqis9KZXTt9nHL15Cb5PeCvKyYMBqRW9AmYby3TEpy0HhWo",
  "0pmq23epYfD3QJdbmRZRMPsXBDo5VeOeTTlTxDSmygMxEnWRwvFI1tdlNODi520rE5tIdjdHbRtFxOsxQ9Vl",
  "iZbnGXei4Lo53t2zLE0MZwlwp23JOwv0HBhact35rktmZYmhG2Vo7ysMChyXhCXMWZeT0I07pdLInIIWLymI",
  "fix3OE1hfXV8f3JLoo58giEJEuyGePQ44xh5Gv2rkDETXgOwcICuaWdIympIgwGSY77k6rBdlW9eBOvE0mJ4",
  "84S48BjW8JIWSAtTpZsnkS9PhqpGOdnjnzqhooamVRQXtc5rJpov9iodZr0laJ20AOGr8FCXpVdF4jDnTUPq",
  "977mGL6Pt7hFOzbEIuBusIu1IeZPavepk9mCqCF7TyWyazKp2TesfGMKnXQVHE88Z848ATZDvxy3KETVqyrx",
  "lbiUshF0U71P8FQdoE7bdiAP7W2lMm3Slycnsi71cuueG9n73bgUfJXaWoJAj4dvvKMZANA1NbOIEb52db9g",
  "TBmNMaZOigtubcIUm1DXQulps9r089EAm4FRVYnGlYNForEkcfRyvFllYLHBuP758sBXIvadwcIGYpbJb6dv",
  "eHWYkWvMFyVyKivzmhiZI5yz2mth35TwOeMtOG5rQJs9Cpc7V4MOChy4hyyvh8vfsPVot30n1guFTD6WdrJs",
  "Js8J6ivJ907StqREfgCE9WratP86yr3uTRjjfrMN4H3k7mWFM38mTRZIzryAu0gg7JGEuhoAk5zCb7KUZU3Q",
  "7Wq2ZWwMTtEBV9zr9qD0ZzlsUXnDAUyQJKCrl75c4EsigGoc8Xb9UkK81723hL7j0hJpFSnKkS3ncE3ui9bK",
  "ZSACKhkgFokVMmuEWvki5xqFq6GXoB2sWpqwHHQGecmCz2KseMbTJbQ06QZDFPE28UomexA5H7QaiuTzsL8s",
  "ZBX3cadycdCpcJjdKrDjqhjQrJguYp7s06ekMA2XzIXDasH4VKBQgKJZ4seUbkYNvTUMdCg0VA0eIjLj5XAe",
  "L91KQec85QoxJpo7iOe54poTnKlvsL8EnKlddTygz0684rUDhZzFCub6wWpH10cU0iwubAnHzbG8Xricdnpg",
  "g8WGomXuhqOCouNOVnSRL66WCfDEP0heU8vhagJaa2SbdEyLlET6M2aZzUky5XoqQkC1BwI9qZP6MhZE05gV",
  "0HuIdK2mBH6IwGuy7LnI3YJvD3asVKd83XHgKxyRJgfkZIStfGSF0ZPfbpQQuXlDx35FYnDd3yHWjLTi3QRk",
  "sMEWiApRek9UUQF7RYSVEzqmFWIjyFowLyPOoLihW4nUZ0XUJyWLYDl1hk8ietVKN8o4RWxPUWAt7cULSnkD",
  "XX73i67BoQHNZjRSyx5FkX0r1PhmyigqwKzfkNDI1DQZtSh1hc05qjJvmaStf7ECCEGJnaRW9MnMe6rjvV39",
  "c3ceIuDSnYRtzH9Yn3HligW9I4qVrGmQZotlqnzrrzoGRrdwtZqZ6qTK5g5OGNrlK1XN9UrUjFXWWUoMCmlc",
  "Dv5qzwh3sGGcJkGhT656YKxD2qRMJgSVQZbwnajvZVW7v12PfyVAJE6sXwFwsCnDxm1C1dPOQ1cuRCC9O14S",
  "CKW9ZEaNm4sweBUQsTdSPAzrEX1UnH7qSecH603HV7B83a4tCIZxAmdF2ox8VsqzkImP6fv70KJw91ng5c9R",
  "tvoZGYMCkJnW0f5GhcEnIholY6bbkFjeJa47OGj20OiK8Xda8n0R4QmGzmRcKVUecepQRViQ1ZqZTait6esh",
]

// What the master has in place of the original, from (8, 8).
const reorder_retouching: List<Text> = [
  "1UxyE4jbrDDQx5RJ38ZVuNCbXzHfBH",
  "8nqLSvw1OQWc4tZzG2LtRGWU7Lb9bZ",
  "9aPXgctFiGuEjYU0jkD0dizkquIPqV",
  "nww38yKkbVdxu4XqUmSmFzCEdVQxOr",
  "xIjOqLZHflMxXTVcxSREnEr7O7hsGe",
  "RDc7cWZ9YE9dhQ1SK2Jpl3xvmzbySz",
  "gJfMYe0fgcCQjLvODs7vDGTxmWk3D5",
  "slp5jC0yZwhPRCdeTeZNgQHqSuWoTd",
]

// A sitting whose master is retouched and has a new sky down its right side, with a cut of it.
pub data NewSky { original: Text, master: Text, head: Text }

pub fn new_sky() -> NewSky {
  whole_rows = sky_half_rows.chunks(2).map(halves => halves.join(""))
  var rows = whole_rows[3..35].map(row => row[6..102] + "sky".repeat(16))
  for at, patch in sky_retouching {
    rows[4 + at] = "{rows[4 + at][..57]}{patch}{rows[4 + at][90..]}"
  }

  NewSky {
    original: "P6 52 36 255\n" + whole_rows.join(""),
    master: "P6 48 32 255\n" + rows.join(""),
    head: "P6\n# head\n24 20\n255\n" + rows[1..21].map(row => row[18..90]).join(""),
  }
}

const sky_half_rows: List<Text> = [
  "aEhWzjRci8hIoTWijVcQdioIUCHAnLfhbX84zvmnvzxM9pnUnALQJd9d1lwinj1YybfVH3CPZnnYBU",
  "xmvP0oEcqvsvKzEPP1u9nVgYXt5lJN7I1Rsflmb6YMxS9gQzs6tP14mhDmZvCzYdJThrg3Oh9mmvkT",
  "2jEdFNYGr3xNFOLc2hFiZUMSF1XbqFWYEwpagyLsClcihK3Nd7N4nYm803tSlJDJSGHT3GzoHmTNDt",
  "T0DuixhHYwVm8sSyLXkc2QhUBnjpy4tnB4TtILp6XrV80ccEN05rqImB0Sxnzc0CyTmpnuwtS9xhXn",
  "ep4NSE4FC7PrQlAceEjtZE1aaryrWst46pLtz5XopMj2OIXu2gQKTmbx6IF8tREH82qtYyzRnJ4oXA",
  "d0Kp9Tpd29AR6urgYJdupUFWBjXdtuZc7AoI3CIjebFZECrEWEQRa5R0UPvpkfD2wd7Kz63uNymAo8",
  "dR31Cc4UACWzi09VY69VH6uBpJqYfDdi3Lt3T3miPyDorvv96AXu1rMC0QAvelPo5q059khW2gTYtr",
  "QXCBmfGgvZ5I3FEwjSBEjdqMuu22tJdXuhST2N02S4oJGLLXlqiItYyMCIu2MRqVePNkjSjE9IU0T3",
  "VjBD9llDGiR4LwZyF5m0EvaFxQWmUiE2tknTgVDLFw82iY6eW56OMs0kegbZd2wKlpexAAtHd9tz0g",
  "egzkGskPcweIjzs3XTU5gupp239ME7XwHABT4PkqTaOJp7nKbjUSMPQg56rQmFowDksDSx8orPwQ99",
  "r94DvTPymBAKIUcbDIvHZL81EAfGMSL8R2XXDFJHXJbapGSdz83sWzrfCpkCMpzlRF9oiMQVMIrvcq",
  "8rSO3gb5zzcDQJgCh9GDORyXt7Zkevx8kMsxr4ihjqKeeQnFctJCnqgTdWKyH3dccKmjqhCJffee1i",
  "uyX1suh0Xx0N6d3k4B14I4FoPEYR4oKHP0b0dSK1w7MHpNojdD6jKKM33hSIzOLxfWqEvHYsQJM6zG",
  "wgyJdjxa6j0WphFiVXmRw1LZmT6vb04qQrzysZ3HTxn4umfSORBKu3TPqIj8YQ4XZpJDTe3TcHt2wS",
  "UGvMWqqw8GBLLaOM0ZK9nC7KueH1Pt46uxz8aU2zcSOafMLVtnABT6EBNuVV1lgM10VdoNf5myfBKH",
  "TFRrIkRgIPpB6wARdGrq1l4bU03uKUg1vzJG2UjPNxNmVsPbPOBP2XkCLUkJ32GJ9R9MsmDeD0cSDG",
  "v6tl1UqGAg7iub0mRX6EadxFb6YStsEixgo8QpbyE17WWpPr1T8vry8j5tFuiwIYF2mpwTsW1MKsY6",
  "TqG2P4qIdrroeMlnwYKFZ9dCVdh3Tnaw7B36dQy46ylEDNqXsLFwiXj1SWsM7iiRNpNDay9Jy3rIOK",
  "6fwTG5dFDP5e8wV37NtV2Dri9p5wAaR1TLLsdZQ9ZzPd5I9HO8w7GmloAlCpDo4YZocgA1IVplWgNy",
  "2EiElStLHUqbGrwndy0UIO5bHC3TNVFY8yxFOLU8kfIiuI0I6l3dyCeUjnZ0yLfU4TOplygyaTwRNe",
  "IfwHh7CkMFS6bGmWOyYL8Ri9UGCWL2RqATMc9cbDJww46q2Yd60AfJ0salXSL2r2JBb8d2vAsxiv5u",
  "rKaAO9Qa0MtB0CET9UPyhSppM0TKhoJnPy7wfQ3DDcjuZDD870Nr9xjBn0jbqPrCIb4PwbugEN8CGi",
  "tPJpO8U41ehSnIgbXwFYFUcmZpCaBTERhOblSZaAj33aQ3ikxlnvDvX5zGTBlZ3BWtGwfLD6z7bbnx",
  "MSFEVq8icwSbpuPxm5iy2aPqOEBuqvea8HYRWSfia8DpglNBtiXpkZFZAKoXvumdtCdzbQG4tGjmTG",
  "Ujm11absS70Lpvic6lF1BeiS1kEWAhXiXmw8cbbEQ6xREa4Q7tKoPiehKKaWX5qOKBO6dkS73QIiVB",
  "NRS0R7S0RJETmBvuuLRFiBSDEV7SBlVJjQjA2x0OpYAtWf4RLSc8ULXIhV0TkErh0qF0BR4y2vt21Q",
  "PRlozIKJxseV9hFku8lvJjmYBZhCOF6aNa35d8CTERQzXtFUGY4fMhOeNTGEiemG07vXaU8OTmQIkC",
  "E8bhbc3eSukODWMZ2fEAeLbvrr8lvwCgmU48id2hHPPJzsupznaQmGjNjR1PB1fBpIaxqD7Y3Ryjvq",
  "BPwGaI3crsUCl5NQfoBymRAnMOVDLjNTLBlVmwF6ewySNJ3WbKhjEK3RrnP1JmsPx8X28WLsuAO5ZF",
  "lnTvUer92yWEhd7NtjUmZXMECJnrxexvMyR5BTbDHJGTJVeWWs3zDsAyc0rC0ciVEvVTs6U5bJcb86",
  "ldWH3coeO2cRyNclqpTtlZdoOLs2Yg5zopWL3vw9LvC3DzCFpVqUwQvokDoetoKDu4G3kqGUsGRd3u",
  "CJZpNfIDD3LaG2JrcMT4lbhT5C19ZFBPjGyriACIq6Bo5I8XjaMB3etIdWahMt8Uc4Iii3S22fPODs",
  "r0Xy55ITyqNFoKeAq1Qix4d7ptqRwOb66kA2QVjVdFKIha8iuRm5GXjiEuoKOEI13RE5E3AXvYw86n",
  "QBG6Iv8wYfsQf3TlQpJk01UnT4G8DPx8C4gFXLeie5r7jgknDgAS0pbaewpRJ7Tu6IaJhUwZM0U4D5",
  "ZSspb4RVMorcrO8FIvFzpeqWjWVbMQwKtIKhvK1GOzAYMzXftbUwOTXkGqLIf0hRXowIPZe4PMmGFr",
  "8JBwDXd5nZvi05Qb2Uqrjk9APxgLcVuqK8rqmdj4leZM8dP0Xy9OGRiaIfwZ7XzWpIw8hFcELY7kSm",
  "vxevmYQKJzNevDCfh1uNMo4BmeHzFZ23Qoz8d56hnP20O92SHI8E5NZi577fi7g9Fiiog1mck0QEb0",
  "XMzXspJOuo4KzdZ530QtEaOSFi5VEpLX88yeUsB9JoiFtfHVvr7etvT35aX2yZuRLaJclJKw8AMjvU",
  "Wwa7FQoBuHAzurkp4tA7ttMC56I8Ak9uGwDpDgkrFWHJr5FjtiCQfmx8L96bxBsVfRsgcw8Ra9pTQH",
  "EYcl5xfdbvaMASAOg3p5zBWGa5vMD59khM6GGMUx4eiUqJiRjk8lofubMieOWWxlJk9hvDHK4Gq70y",
  "oWIzmuWKCIt2vwlvSLUGMz51GmJsUiXam4jtlQ3f9WJukGYE8kOmYH6iBb8rWD3SooM5eZr1Vx2dqZ",
  "sqThCVGlHWBvOmD9HAJ8hU3IuwBkbVQhT09AQrfXa2DWIafp6FJOsWpgJy09MONOJEt7uXxN3Hytxh",
  "FkzwCDQlNHMWqjzPMsMcW2vjxIqzduxO0GTB86UeXNIhhw4oLhSKAnN5CrmvfQDZFex4qRJGUu9dBp",
  "E35s2UnsyKqKnacL7Q9uybBGdPuutnh1CfdO45Z93ZntB6EYpJwhS4UeadjsExOs3dZ5TVKV6YLr6N",
  "bPiNtf1N2xv0tCle5YU2X2e8MJtZ40HNfpOZGMLRGQFAHxMi9hibtuqhSRCPG9TpCvkFMKkpaGvcMv",
  "UlJ5CsalU0NWcTj5oJz3nwGQVYuCpFvp5COXWKueyqKfidcmCoihAChdtWpv61ilEp3sr7G51Fw66P",
  "C9RNrGAeXmg7WKEpGnHgXgmGIyfseUzlXuVOCrHumCxVWpWjiHo3dm4zz1MJO0iNOQ5PROK8AJoMzL",
  "FTsDXNU1TitUhrXbnLDoMWaZf6g5lFfYqtEwd4IEvsOTKsqLkYkgg3r6RG155OocMl5DpDi34nygKD",
  "ABumexMQqPwi3rvcUKDaFi6IewMguHt1OcYHYXHoVW5Ug8Ubli2FNnDROG1JNt1RDDej1tjrkZJY8M",
  "JuVx28dYrB0Mq5cfuSfxEXUeyDyDa8KcsE8xsTdcm1upGDLRR44Bpdel1l4al1ouFyeXIZlXPCIWe4",
  "u7XZBNXFmVscbjyZh6wk8qsjgMFwABE29gr3qlrVpse2FW5m7JyTx1e78gMRw3AyxFB6yGidVyyP0D",
  "LrMxLZ79O0LN4lyFpYDwUmUX1V5uSWRTzf6SBr7BsHpldAQcAUztzWfJXPEQVBEP4WgFEbVjf4Uysn",
  "RmZOR7aFhpvVS8IBwZQkW9KnYbsaRTfnH9hz1YsrHuoaE4cCaD55EjYqXe78DLfT95OGE0iYxO7nY6",
  "9XdCZSqvaq9ZOH17hvl3qP0kb12m4incJi99mPuqaGy55Y46zc5whnGVlZDGamqqwEPRyVmsxD0yKg",
  "rb6ug8AO40WwxGnzxxXe4bzzLyh0UdXukEOKFbLKethfuzEJGeuDDydlmzPQyV9EjkpT0gYk328Xwn",
  "sGX8DQ7ruJGfQXfUNBwFKZCwlxBmf81JnmV68wmYSt5wQRURAOfWcGt54R6HPFUmNQvXvrb2bSRM8Q",
  "XDNHo1o0u4PzEaSzKwmUpEjOV9flemhIiaDgwHdjRfsqWQD5diH7QESnQKxEu5FLC9UE9VNcSRuzdo",
  "PUmXCMPX0nZEhM9x6L2lHOTZPsuveRcty0p3kbJfFGxqY1ZU8yAr7reGB1QLLjldOKJaR9oJzNgWko",
  "EZZmClJdksAZ9azv0O94pZt9MP1VHg1jMg10PlUvwz2tg8n8u24Y2ThGL2zwJRfOu5Yy7NjX3t2ZPV",
  "NW7hNqyD9rsSYuOM3KdrY5OIQomSz0ZCY7EjKbheLQeVdKTpQasNjgaMfmqdEArux7820Km3WEaC7c",
  "LdQayMVCy6a5tlqNBbdpWmRRdauzOzSiSgREGvXxtRvsWb2VBGpJymXIotYT37wxtVeVWAHp4PVE4o",
  "pJSp9yTOQK4oMtE1KK0kFntoBRoayYRq8BkSXMZ0AyWoyNpIUSkKQjXOn02EqyY0KGnJJZT7AWMtPB",
  "EevtCUxa90cJHiAMHcg44wuLmg8qA8l6pKW5GS9vOQp2N0aYKR18fDQ4JBzgc8ypGShu76QAxbD3qN",
  "KZRU3aDVnMStUf0AYdJO2exr7rmqCJxfbfEdZYeKNMt0oVdMOewNbMyEYjmBeB86HdEMuvVHGP6Xro",
  "JcFF2scslwe8w1YXbETNQW1OAT8tV6flOovAHoBn0sXlRXrbw3SfEH05rFUvmCA8j9RPTa4WCV4xsT",
  "DDQnttVDKTkV5HrBe3CjfkYfE2gQ9UTrhFrJODc9nCYZGfnSUPMyKjxVMIAO7iLaHdOg9F19mBJqvH",
  "Bpr9e6CfDWxrSaLIjAOCtCQVfgJhrq2kCB48a2fST52pfEbQJty2B1OPj9HtEjxAAyWH5vPxVCVaVk",
  "WNUg03U0oT8QXD4Ec5624c8DOr2cFxtjCDuuP2QEATRKPuU6aV6sWav20pQzDcEBH1LUToZhusU3dV",
  "RUlSFNatULC9Va7c4ISCvbt7dw0vIKNfepvuSiOVTJJ6oDBXsB24c3UUop1aq9J6VQxeF5o1EuS8g3",
  "yH0rfzm9pNm3GjxjTAJBW6Tw04o0dxu9VmJnsZDmMq28VY6LU3OoWOkwiREkabu5302N2FlawEeDcU",
  "tQS19ySRmHXWsNEVNX78iuYzleNj91Zfmi20N2GPhUNzhVnRWoy5hHt0pRozdJSgrF6YPYwuLfEBQ3",
  "yuBCAhc8Dc8pq7h01a8ZsWoHJhyejunEFPwpp0E9Bishk1YjGkDTvUyU9WQ6Q4LTuEh0r5XuwEXoYd",
]

// What the master has in place of the original, from (19, 4).
const sky_retouching: List<Text> = [
  "Ge1Qi82QpXDz0FCuXL85820KoAz6wARdG",
  "BpyUzEHGc7BPE6qAixKnPntpSoceMlnwY",
  "9SZGYSe6HwnyuSeJVyx0A9tvL6yGrwndy",
  "b9cHDwn6bqUCsGubQfwHX4DSUdc0CET9U",
  "tUuY1PwMy2Opcw1sK2RckkuGZPTpuPxm5",
  "MnLfL3jGCoHgLzE08jHYxEPACb0mBvuuL",
  "iC6RitGzCl0VkMLyxXNM5h4rq4hDWMZ2f",
  "ULDXubAcBdjuHtxKH6Wj5BA4SlYhd7Ntj",
]
