// When each of the day's milestones happened. src/lookout.stet notices them.
import ./sun { Time }

pub data Diary {
  first_cloud: Time? = none,
  first_drop: Time? = none,
  breakthrough: Time? = none,
  outflow: Time? = none,
}
