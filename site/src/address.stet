// The link in the page's own address, if it was opened from one.
import browser
import router
import ./design { Design }
import ./link

pub fn link_to(design: Design) -> Text { "{window.origin}/?{link.query_for(design)}" }

pub live reading = link.read_query(router.url.cut('#').0.cut('?').1 else "")

// Otherwise a reload would follow the link again.
pub fn forget_link() {
  if @reading != :no_link { router.replace("/") }
}
