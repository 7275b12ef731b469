// How the player likes the bench set out. It's kept in the browser.
import json { Json }
import storage

pub data Preferences {
  inks_what_is_felt: Bool = true,
  has_tracing_on_lid: Bool = false,
  has_sound: Bool = true,
  has_chalk: Bool = true,
}

Preferences is Json

live saved = storage.slot("preferences", Preferences {})
pub live chosen = @saved.value

pub fn set_inking(is_on: Bool) { @saved.change(it => it.inks_what_is_felt = is_on) }

pub fn set_tracing_on_lid(is_on: Bool) { @saved.change(it => it.has_tracing_on_lid = is_on) }

pub fn set_sound(is_on: Bool) { @saved.change(it => it.has_sound = is_on) }

pub fn set_chalk(is_on: Bool) { @saved.change(it => it.has_chalk = is_on) }
