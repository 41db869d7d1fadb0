// What `suggest` advises, as plain data that the search, the last checks and the report all share.
import ./station { Station }

pub data Change { breaker: Size, position: Size }

// No breaker is changed twice. If `is_exact` is false, the tree was too deep to try every
// combination. `withheld` has the changes that would protect cables which are left unprotected, but
// that a start bars. The report has a "Left" line for each of those.
pub data Suggestion { changes: List<Change>, withheld: List<Change>, is_exact: Bool }
  where every i in 1..changes.size { changes[i - 1].breaker < changes[i].breaker },
    every i in 1..withheld.size { withheld[i - 1].breaker < withheld[i].breaker }

// Whether these are the suggested settings, and the present ones for every other breaker.
pub spec fn Suggestion.leads_to(self, site: Station, settings: [Size]) -> Bool {
  settings.size == site.breakers.size
    and (every change in @changes { settings.get(change.breaker) == change.position })
    and every index, breaker in site.breakers {
      settings[index] == breaker.setting or any change in @changes { change.breaker == index }
    }
}

// Returns each breaker's setting once the changes are made.
pub fn Suggestion.settings(self, site: Station) -> List<Size> {
  claim @leads_to(site, result)

  var settings = site.settings()
  for change in @changes { settings[change.breaker] = change.position }
  settings
}

// Returns some settings once the withheld changes are made as well.
pub fn Suggestion.with_withheld(self, take settings: List<Size>) -> List<Size> {
  claim result.size == settings.size
  claim every change in @withheld { result.get(change.breaker) == change.position }
  claim every index, position in result {
    position == settings[index] or any change in @withheld { change.breaker == index }
  }

  var changed = settings
  for change in @withheld { changed[change.breaker] = change.position }
  changed
}
