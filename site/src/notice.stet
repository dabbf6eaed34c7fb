// The message above the room, which stays until the next container is entered.
import ./design { Name }

pub type Notice = pot_gone | broken_link | already_on_shelf(Name) | hanging_not_saved

var current: Notice? = none

pub fn show(notice: Notice) { @current = notice }
pub fn clear() { @current = none }

// Any other notice stays.
pub fn withdraw(notice: Notice) {
  if @current == notice { clear() }
}

fn words(notice: Notice) -> Text {
  match notice {
    :pot_gone => "That container is no longer on your shelf, so the cat has gone back to the house."
    :broken_link => "That link doesn't describe a container that can be made, so nothing was saved."
    :already_on_shelf(name) => "That shape is already on your shelf, as {name}."
    :hanging_not_saved => "This browser wouldn't save that portrait, so it won't stay in its frame."
  }
}

pub view NoticeBar() {
  if @current is some(notice) { <p class="alert notice" role="alert">{words(notice)}</p> }
}
