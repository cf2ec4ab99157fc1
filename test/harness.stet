// What the scripts in this folder share: the protocol is here, and the rest is in harness/.
part harness/clients, harness/floods, harness/memory, harness/server, harness/versions

import exec
import file_details
import io
import net
import settings
import sockets { Sockets }
import streams { LineReader }
import tasks

pub const ipv4_code: u8 = 1
const text_code: u8 = 3
pub const truncated_reply: List<u8> = ['R', 0, 0, 0, 7, 3]

pub fn check(is_true: Bool, what: Str) {
  if not is_true { panic("expected that {what}") }
}

pub fn query(name: Str, type_code: u8 = text_code) -> List<u8> {
  concat([['Q', 0, 0, 0, 7, type_code], name])
}

pub fn text_reply(text: Str) -> List<u8> {
  concat([['R', 0, 0, 0, 7, 0], u16(text.size).be_bytes(), text])
}

pub fn framed(message: [u8]) -> List<u8> { concat([u16(message.size).be_bytes(), message]) }

pub fn port() -> net.Port { settings.port("PORT") else panic("PORT isn't set") }
