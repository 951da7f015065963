import icons { Icon }
import ../rules/jobs { Job }

pub view JobIcon(job: Job) {
  <Icon
    name={match job {
      :bind => icons.link
      :lift => icons.arrow_up_from_line
      :moisten => icons.droplet
      :flavor => icons.sparkles
      :enrich => icons.heart
      :set => icons.box
      :foam => icons.cloud
      :brown => icons.sun
      :sour => icons.citrus
      :flake => icons.layers
      :blend => icons.blend
      :melt => icons.flame
      :grease => icons.cooking_pot
      :sweeten => icons.candy
      :body => icons.weight
    }}
  />
}

pub view JobChips(jobs: [Job]) {
  <ul class="bare chips">
    for job in jobs { <li><JobIcon job={job}/>{job.label}</li> }
  </ul>
}
