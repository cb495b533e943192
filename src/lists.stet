// What a member has said of their proxies for one topic, and the list that this puts in effect.
import json { Json }
import sql { Row }

// `proxies` is the topic's own list. Both have members' ids, with the first choice first.
pub data Lists is Row { proxies: List<Int>, standing: List<Int>, use_standing: Bool }

// Someone who's in both lists comes once, as a topic proxy.
pub fn Lists.in_effect(self) -> List<Int> {
  if not @use_standing { return @proxies }
  @proxies + @standing.filter(id => not @proxies.has(id))
}

pub type Via = topic | standing
pub Via is Json

// Which list named this proxy, who has to be one of those in effect.
pub fn Lists.via(self, proxy_id: Int) -> Via {
  if @proxies.has(proxy_id) { :topic } else { :standing }
}
