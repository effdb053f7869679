// What the nodes record as they work. No node reads it: it's for the trace and the tests.
import ./layout { DiskId, HostId, ServiceId }
import ./protocol { DiskOrder, HostOrder, Message, Placement }
import ./scenario { Cue }
import ./scheduler { Phase, Wait }

pub type Step =
  | cue(Cue)
  | scheduler(SchedulerStep)
  | attacher(AttacherStep)
  | storage(StorageStep)
  | host(HostId, HostStep)
  | power_cut(HostId)
  | power_refused_late(HostId)
  | network(Message, Mishap)

pub type SchedulerStep =
  | entered(Placement, Phase)
  | timed_out(Placement, Phase)
  | asked_power_off(Placement)
  | took_back(HostId)
  | reached_deadline(HostId)
  | waits(ServiceId, Wait)
  | host_silent(HostId)
  | host_back(HostId)
  | host_rebooted(HostId)
  | host_off(HostId)
  | host_stays_on(HostId)

pub type AttacherStep =
  | asked(DiskId, DiskOrder)
  | timed_out(DiskId, DiskOrder)
  | confirmed(DiskId, DiskOrder, had_timed_out: Bool)
  | ignored_late(DiskOrder)

pub type StorageStep =
  | began(DiskId, DiskOrder)
  | finished(DiskId, DiskOrder)
  | refused_late(DiskId, DiskOrder)

pub type HostStep =
  | mounted(DiskId)
  | started(ServiceId)
  | stopped(ServiceId)
  | unmounted(DiskId)
  | ignored_late(HostOrder)

pub type Mishap = lost | repeated | held_back(Duration)

// Whether something changed, as opposed to being tried again, refused or suspected.
pub fn Step.is_progress(self) -> Bool {
  match self {
    :cue(_) | :power_cut(_) => true
    :scheduler(step) => step is :entered(_, _)
    :attacher(step) => step is :confirmed(_, _, _)
    :storage(step) => step is not :refused_late(_, _)
    :host(_, step) => step is not :ignored_late(_)
    :power_refused_late(_) | :network(_, _) => false
  }
}
