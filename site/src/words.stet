// How the screens word the server's values.
import locale
import ../../share/factory_time
import ../../src/roles { Role }

pub table role(role: Role) -> Str {
  :inspector => "Inspector"
  :clerk     => "Clerk"
  :officer   => "Compliance officer"
  :admin     => "Admin"
}

pub fn date_time(at: Moment) -> Text { locale.date_time(at, zone: factory_time.zone) }
