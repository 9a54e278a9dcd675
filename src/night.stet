// The whole night, one tick at a time.
import random
import ./herd
import ./hippo { Hippo }
import ./hygienist { Drowse, Hygienist, usual_drowse }
import ./lake { Spot }
import ./route { Stop }
import ./rules

const launch = Spot { x: 1500, y: 1800 }

pub type Night {
  pub readonly hippos: List<Hippo>,
  pub readonly her: Hygienist,
  pub readonly stops: List<Stop>,
  pub readonly has_just_finished_stop: Bool = false,  // on this very tick
}
  claim @her.patient < @hippos.size
  claim @her.task is :rowing or rules.is_near(@her.at, @hippos[@her.patient].at, 100)
  // Her arm is only ever in an open mouth, which will still be open when she has taken it out.
  claim if @her.task is :brushing(left) { rules.stays_open(@hippos[@her.patient], left) }
  // She grows sleepy, and begins to yawn, only when the whole lake is still.
  claim if @her.task is :drowsing(_) | :yawning(0..=8) { rules.nobody_yawns(@hippos) }
  claim every member in @hippos { rules.will_be_ready(member, @her) }
  claim rules.ticks_drowsed(@her) <= @her.drowse
  // However short her drowse, her patient will have rested in time to catch her yawn.
  claim if @her.task is :yawning(age) and age <= 8 {
    age + rules.rest_to_come(@hippos[@her.patient]) <= 8
  }
  // By the end of her yawn, her patient has caught it.
  claim if @her.task is :yawning(age) and age > 8 {
    @hippos[@her.patient].mood is :yawning(caught) and caught == age - 9
  }
  // Until her route is done, her patient is the hippo that her stop names.
  claim @her.stops_done <= @stops.size
  claim if @her.stops_done < @stops.size {
    rules.is_nearest(@stops[@her.stops_done].place, @hippos[@her.patient].at, @hippos)
  }
  // She brushes nothing at a wake stop.
  claim if rules.is_on_stop(:wake, @her, @stops) {
    @her.task is not :brushing(_) and @her.tooth == 0
  }

pub fn Night.new(seed: Int, stops: [Stop], drowse: Drowse = usual_drowse) -> Night {
  // No yawn or shine is there from the start, where a tick's claims couldn't account for it.
  claim every member in result.hippos { member.mood is :calm and member.teeth == [0; 4] }
  claim result.stops == stops and result.her.stops_done == 0 and result.her.tooth == 0
  claim result.her.drowse == drowse and result.her.task is :rowing

  var rng = random.new(seed)
  hippos = lake.scatter(edit rng).map(at => Hippo { at })
  patient = hygienist.choose_patient(launch, hippos, stops.first())
  her = Hygienist { at: launch, patient, drowse }
  Night { hippos, her, stops }
}

pub fn Night.tick(edit self) {
  spec before = old @hippos
  spec her = old @her
  claim never panics
  claim terminates
  claim @hippos.size == before.size
  claim every index, member in @hippos { member.at == before[index].at }

  // Beside her patient on a still lake, she drowses for as long as she was asked to. Then she yawns
  // at once, unless her patient has nine or ten ticks of rest to come. She yawns at no other time.
  spec is_moored = rules.is_near(her.at, before[her.patient].at, 100)
  spec drowsed = rules.ticks_drowsed(her)
  claim @her.drowse == her.drowse
  claim if is_moored and rules.nobody_yawns(@hippos) and her.task is not :yawning(_) {
    if drowsed < her.drowse {
      rules.ticks_drowsed(@her) == drowsed + 1
    } else if rules.rest_to_come(@hippos[her.patient]) < 9 {
      @her.task == :yawning(0)
    } else {
      @her.task == if drowsed == 0 { :waiting } else { her.task }
    }
  } else {
    not (@her.task is :drowsing(_) | :yawning(0))
  }

  // That never holds her up after a drowse of two ticks or more.
  claim if her.drowse >= 2 and drowsed == her.drowse { @her.task == :yawning(0) }

  // Her yawn starts from its beginning, where Night's claim says that the lake is still.
  claim if @her.task is :yawning(age) { age == 0 or her.task == :yawning(age - 1) }

  // It lasts for 12 ticks, and then she sets to work at once, unless she has only come to wake.
  claim if her.task is :yawning(age) and age < 11 { @her.task == :yawning(age + 1) }
  claim if her.task == :yawning(11) and not rules.is_on_stop(:wake, her, @stops) {
    @her.task == :brushing(3)
  }

  // She takes the teeth in order, and the stops too, and leaves a stop just when it's done.
  claim @her.tooth == if her.task is :brushing(1) { (her.tooth + 1) % 4 } else { her.tooth }
  claim @stops == old @stops
  claim @her.stops_done == her.stops_done + if rules.is_finishing_stop(her, @stops) { 1 } else { 0 }
  claim @has_just_finished_stop == rules.is_finishing_stop(her, @stops)
  claim @her.patient == her.patient
    or rules.is_finishing_stop(her, @stops)
    or (her.task == :brushing(1) and her.tooth == 3)

  // Every yawn is caught from one that the hippo can see.
  claim every member in @hippos {
    if member.mood is :yawning(0) {
      rules.sees_her_yawn(member.at, her)
        or any other in before { rules.sees_yawn(member.at, other) }
    }
  }

  // Her yawn is always caught, and by her patient alone. Nothing else disturbs a still lake.
  claim if rules.nobody_yawns(before) {
    every index, member in @hippos {
      (member.mood is :yawning(_)) == (her.task == :yawning(8) and index == her.patient)
    }
  }

  // A hippo that's rested and awake can't resist a yawn at its widest, as far off as the teeth
  // show.
  claim every index, member in before {
    if member.mood is :calm and member.yawns_left > 0 {
      every other in before {
        if rules.sees_widest_yawn(member.at, other) { @hippos[index].mood is :yawning(0) }
      }
    }
  }

  claim every index, member in @hippos { rules.keeps_its_rest(before[index], member) }

  // Only a gleam from beyond plain sight can draw out a rest.
  claim every index, member in before {
    if rules.is_rest_drawn_out(member, @hippos[index]) {
      any other in before { rules.sees_gleam(member.at, other) }
    }
  }

  // A tooth takes three strokes, during which she keeps to it and her boat stays put.
  claim every left in 1..3 {
    (@her.task == :brushing(left)) == (her.task == :brushing(left + 1))
      and if @her.task == :brushing(left) { @her == Hygienist { ..her, task: @her.task } }
  }

  // Once she's waiting, she never passes up her patient's yawn if there's time for a tooth,
  // unless she has only come to wake it.
  claim if her.task is :waiting and rules.stays_open(@hippos[her.patient], 3) {
    (@her.task == :brushing(3)) == not rules.is_on_stop(:wake, her, @stops)
  }

  // Every tooth dulls a little, apart from one that she has just finished.
  claim every index, member in @hippos {
    every tooth in 0..4 {
      if her.task is :brushing(1) and index == her.patient and tooth == her.tooth {
        member.teeth[tooth] == 500
      } else {
        member.teeth[tooth] == max(before[index].teeth[tooth] - 1, 0)
      }
    }
  }

  // The lake always falls still, since until it does, this count falls and it can't go below 0.
  claim rules.nobody_yawns(before)
    or 0 <= rules.all_yawning_left(@hippos) < rules.all_yawning_left(before)

  // And she always starts it again, since until she does, this other count falls.
  claim if rules.nobody_yawns(before) and rules.nobody_yawns(@hippos) {
    0 < rules.stillness_left(@her, @hippos) < rules.stillness_left(her, before)
  }

  // Once she has finished rowing, it falls by exactly one.
  claim if rules.nobody_yawns(before) and rules.nobody_yawns(@hippos) and is_moored {
    @her.task is not :rowing
      and rules.stillness_left(@her, @hippos) == rules.stillness_left(her, before) - 1
  }

  prompted = if @her.task == :yawning(hygienist.widest_yawn) { some(@her.patient) } else { none }
  @hippos = herd.next(@hippos, prompted)
  done_before = @her.stops_done
  @her.act(edit @hippos, @stops)
  @has_just_finished_stop = @her.stops_done > done_before
  proof if not rules.nobody_yawns(before) { rules.less_is_left(before, @hippos) }
}
