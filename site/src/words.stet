// How the screens word the server's values.
import locale
import ../../share/entry { Signature }
import ../../share/factory_time
import ../../share/findings { Origin }
import ../../share/roles { Role }

pub fn origin(origin: Origin) -> Text {
  match origin {
    :handed_in => "Handed in at the desk"
    :found_later(place) | :found_after_search(place) => "Found later: {place}"
    :found_in_search(bundle) => "Found in the search of {bundle}"
  }
}

pub fn signature(signed: Signature) -> Text { "{signed.who}, {date_time(signed.at)}" }
pub fn date_time(at: Moment) -> Text { locale.date_time(at, zone: factory_time.zone) }

pub table duties(role: Role) -> Str {
  :inspector => "Reads everything, and changes nothing."
  :clerk     => "Records breakages and lists the machines, but can't add a needle type or lower a length."
  :officer   => "Does what a clerk does, signs off searches, and sets the needle types and the tolerance."
  :admin     => "Manages people, and can demote or disable you. Can't sign off a search."
}
