// The whole night, one tick at a time.
import random
import ./herd
import ./hippo { Hippo }
import ./hygienist { Hygienist }
import ./lake { Spot }

const launch = Spot { x: 1500, y: 1800 }

pub type Night { pub readonly hippos: List<Hippo>, pub readonly her: Hygienist }
  claim @her.patient < @hippos.size

pub fn Night.new(seed: Int) -> Night {
  var rng = random.new(seed)
  hippos = lake.scatter(edit rng).map(at => Hippo { at })
  her = Hygienist { at: launch, patient: hygienist.choose_patient(launch, hippos) }
  Night { hippos, her }
}

pub fn Night.tick(edit self) {
  prompted = if @her.task == :yawning(hygienist.widest_yawn) { some(@her.patient) } else { none }
  @hippos = herd.next(@hippos, prompted)
  @her.act(edit @hippos)
}
