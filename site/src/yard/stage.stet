// The sail in the test beam, with a tag on each sign.
import ../art/rigging { Rigging }
import ../art/scenery { Street }
import ../art/signboard { color }
import ../figures
import ../rules/sail { Sail }
import ../rules/sign { Pose, Sign }
import ./tags

// The picture's viewBox.
pub const left = -340
pub const top = -86
pub const width = 680
pub const height = 634

pub view Stage(sail: Sail, beam: F64, skew: F64) {
  <svg viewBox="{left} {top} {width} {height}" role="img" aria-label="Your sail in the test beam">
    <g transform="translate(0 28)"><Street beam={beam}/></g>
    <g transform="skewY({skew})">
      <Rigging sail={sail} brightness={beam}/>
      for hung in sail.signs {
        <Tag
          hung={hung}
          pose={sail.pose(hung)}
          push={figures.force(sail.light_on(hung).push(), strength: beam)}
        />
      }
    </g>
  </svg>
}

// A tag is in its sign's own paints, which tell whose it is even where there's no room for a name.
view Tag(hung: Sign, pose: Pose, push: Str) {
  live middle = tags.middle(hung.hook, pose)

  <g class="tag" transform="translate({@middle.x} {@middle.y})">
    <rect
      x={-tags.width / 2}
      y="-10"
      width={tags.width}
      height="20"
      rx="10"
      fill={color(hung.shop.ground)}
      stroke={color(hung.shop.lettering)}
    />
    <text y="5" fill={color(hung.shop.lettering)}>
      <tspan class="owner">"{hung.shop.label} · "</tspan>"{push} · {hung.heat.to_fixed(0)}°C"
    </text>
  </g>
}
