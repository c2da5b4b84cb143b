// What an upload's name says about who it's for: `kernel.img` is for any board that asks for that
// file, and `kernel.img@192.168.1.50` is only for the board at that address.
import addr { Addr }
import net { Peer }

pub data Target { name: Text, board: Addr? = none }

// Some clients put a slash before a name, and others take it off.
pub fn file_name(requested: Str) -> Text { requested[requested.skip(0, "/")..] }

// An @ that isn't followed by an address is just a part of the name.
pub fn parse(uploaded_name: Str) -> Target {
  (name, suffix) = uploaded_name.cut_last('@')
  if suffix is some(text) and addr.parse(text) is some(address) {
    return Target { name: file_name(name), board: address.unmapped() }
  }

  Target { name: file_name(uploaded_name) }
}

pub fn address_of(peer: Peer) -> Addr {
  endpoint = peer.endpoint() else panic("a UDP sender has an address")
  endpoint.address.unmapped()
}
