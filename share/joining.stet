// Whether people can create their own accounts. If not, organizers have to invite each of them.
pub const anyone_may_join = true

// What someone who is waiting is told, by the server and by their account screen.
pub const no_renaming_yet = "You can change your name once an organizer has let you in."
