test "a link's address is a path on the page, and follows the site's address in a mail" {
  expect "{own_sheet("abc")}" == "/sheet#abc"
  sites: List<Href> = ["https://app.example", "https://app.example/"]
  for site in sites {
    expect "{own_sheet("abc", site: site)}" == "https://app.example/sheet#abc"
  }
}
