// How crops are drawn, wherever they appear.
import ../../share/produce { Picture }

// A crop's name is always beside this, so screen readers skip it.
pub view CropPicture(picture: Picture) {
  <span class="crop-picture" aria-hidden="true">{picture.emoji}</span>
}
