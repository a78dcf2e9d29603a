// How the screens word the server's values.
import locale
import ../../share/factory_time
import ../../src/breakage { Origin }
import ../../src/entry { Signature }

pub fn origin(origin: Origin) -> Text {
  match origin {
    :handed_in => "Handed in at the desk"
    :found_later(place) => "Found later: {place}"
    :found_in_search => "Found in the search"
  }
}

pub fn signature(signed: Signature) -> Text { "{signed.name}, {date_time(signed.at)}" }
pub fn date_time(at: Moment) -> Text { locale.date_time(at, zone: factory_time.zone) }
