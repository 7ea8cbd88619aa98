// The addresses of the game's pages. They differ only in the query, so any host can serve them.
import router
import ./book { Folio }

pub fn address_of(folio: Folio) -> Href { "?page={folio.name}" }

pub fn asked_for() -> Folio? { Folio.from_name(try router.query("page")) }
