// A breakage's card, with the forms that its buttons open and the message that a sign-off leaves.
import ../../share/entry { Entry }
import ./entry_card { EntryCard }
import ./nearby_dialog { NearbyDialog }
import ./piece_dialogs { LatePieceDialog, StrikeDialog }
import ./release_message { ReleaseMessage }
import ./saves { saves_on }
import ./search_dialog { SearchTogetherDialog }

// `code` is the bundle whose screen this is on.
pub view EntryWithForms(
  entry: Entry,
  code: Str,
  saver: saves_on,
  is_stale: Bool,
  may_edit: Bool,
  may_sign: Bool,
) {
  // Each form has its own var, so that a slow reply to one that was closed doesn't close another.
  var is_adding = false
  var is_naming = false
  var is_signing = false
  var struck_index: Int? = none
  var signed_together: List<Text>? = none

  <EntryCard
    entry={entry}
    code={code}
    may_edit={may_edit}
    may_sign={may_sign}
    on.add_piece={@is_adding = true}
    on.strike_out={@struck_index = value}
    on.add_nearby={@is_naming = true}
    on.sign_off={
      @is_signing = true
      @signed_together = none
    }
  >
    if @signed_together is some(signed) {
      <ReleaseMessage number={entry.number} signed={signed} is_screen_stale={is_stale}/>
    }
  </EntryCard>
  if @is_adding {
    <LatePieceDialog entry={entry} saver={saver} on.close={@is_adding = false}/>
  }
  if @is_naming {
    <NearbyDialog entry={entry} saver={saver} on.close={@is_naming = false}/>
  }
  if @is_signing {
    <SearchTogetherDialog
      entry={entry}
      saver={saver}
      on.signed={
        @is_signing = false
        @signed_together = value
      }
      on.close={@is_signing = false}
    />
  }
  if @struck_index is some(index) {
    <StrikeDialog entry={entry} saver={saver} index={index} on.close={@struck_index = none}/>
  }
}
