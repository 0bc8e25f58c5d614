// Every reason that an edit, a star or a link can be refused, and the words that the page gives it.

pub type Flaw =
  // The layout breaks one of its limits.
  | supply
  | wind
  | limit
  | start
  | finish
  | rock_count
  | flag_count
  | near_edge
  | stray_flag
  | loose_anchor
  | close_anchors
  // The layout is sound, but the edit or the name can't be taken.
  | locked
  | name
  | below_cut
  // A rig earns no star. The last two are snags, which star.stet explains.
  | unwon
  | short_supply(needed: Int)
  | no_third_anchor
  // A link can't be opened, or there's none to copy.
  | damaged
  | not_won_yet
  | lost_star

pub table Flaw.reason(self) -> Text {
  :supply               => "The supply has to be 50 to 400 ft."
  :wind                 => "The wind can be up to 50 mph either way."
  :limit                => "An anchor has to hold 50 to 1,000 lb."
  :start                => "A has to lie 15 to 40 ft across, and 20 to 60 ft down."
  :finish               => "B has to lie 80 to 105 ft across, and 20 to 60 ft down."
  :rock_count           => "A crossing can have up to six rocks besides its peaks."
  :flag_count           => "A crossing has to have one to six flags."
  :near_edge            => "Tips and flags have to be at least 5 ft inside the picture."
  :stray_flag           => "Every flag has to be right of A and left of B."
  :loose_anchor         => "A and B have to be on their peaks, and any other anchor on a rock."
  :close_anchors        => "Anchors have to be at least 5 ft apart."
  :locked               => "A crossing from a link can't be edited."
  :name                 => "A name has to have 1 to 30 characters."
  :below_cut            => "The supply can't be less than what's cut. Shorten or remove a rope first."
  :unwon                => "Its rig doesn't get her across on the star's length."
  :short_supply(needed) => "It takes a supply of {needed} ft to tie A to B."
  :no_third_anchor      => "It takes a third anchor to tie a knot."
  :damaged              => "It's damaged, or was cut short."
  :not_won_yet          => "Get her across this crossing as it stands, and then you can copy its link."
  :lost_star            => "This crossing has lost its star, so it has no link."
}
