// The addresses that both a mail and the page lead to.

// An actor's link. A browser doesn't send what follows the # with a request for a page, so the
// secret stays out of access logs.
pub fn own_sheet(link: Str, site: Href = "/") -> Href { "{site}/sheet#{link}" }
