// Bands in words, each beside a patch of its color.
import ../rules/band { Band }

pub view BandNames(bands: List<Band>) {
  for stage, band in bands key stage {
    if stage > 0 { ", " }
    <span class="band {band.name}">{band.name}</span>
  }
}
