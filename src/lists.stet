// What a member has said of their proxies for one topic, and the list that this puts in effect.
import json { Json }
import sql { Row }

// `proxies` is the topic's own list. Both have members' ids, with the first choice first.
pub data Lists is Row { proxies: List<Int>, standing: List<Int>, use_standing: Bool }

// Someone who's in both lists comes once, as a topic proxy.
pub fn Lists.in_effect(self) -> List<Int> {
  claim result.size >= @proxies.size and result[..@proxies.size] == @proxies
  claim if @use_standing {
    result[@proxies.size..] == @standing.filter(id => not @proxies.has(id))
  }

  // Nobody is in effect whom the member didn't choose for this topic, and nobody is left out.
  claim every id: Int {
    result.has(id) == (@proxies.has(id) or (@use_standing and @standing.has(id)))
  }

  claim if @standing.is_empty() or not @use_standing { result == @proxies }

  if not @use_standing { return @proxies }
  @proxies + @standing.filter(id => not @proxies.has(id))
}

pub type Via = topic | standing
pub Via is Json

// Which list named this proxy, who has to be one of those in effect.
pub fn Lists.via(self, proxy_id: Int) -> Via {
  if @proxies.has(proxy_id) { :topic } else { :standing }
}
