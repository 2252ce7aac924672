// The badges that the wardens' screens share.
import ../../src/review { Concern }
import ../../src/survey { Standing }
import ./wording

pub view StandingBadge(standing: Standing) {
  <span
    class="badge"
    class.danger={standing is :no_arrangement}
    class.warning={standing is :waiting | :partly_covered}
    class.success={standing is :covered}
  >
    {wording.standing(standing)}
  </span>
}

pub view ConcernBadges(concerns: [Concern]) {
  for concern in concerns {
    <span
      class="badge"
      class.danger={concern is :same_cluster}
      class.warning={concern is not :same_cluster}
    >
      {wording.concern(concern)}
    </span>
  }
}
