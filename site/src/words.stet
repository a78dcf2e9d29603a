// How the screens word the server's values.
import ../../src/roles { Role }

pub table role(role: Role) -> Str {
  :inspector => "Inspector"
  :clerk     => "Clerk"
  :officer   => "Compliance officer"
  :admin     => "Admin"
}
