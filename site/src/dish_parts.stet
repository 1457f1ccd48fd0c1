// How a dish is drawn and edited, on whichever screen.
import editing { Draft }
import ../../share/picture { Picture }
import ../../src/dish { Listing }
import ./layout { Field }

pub view DishPicture(picture: Picture, ...img) {
  <img src="/pictures/{picture.name}.svg" alt="" width="160" height="120" .../>
}

pub view Thumbnail(picture: Picture) { <DishPicture picture={picture} class="thumbnail"/> }

pub view ListingFields(edit listing: Draft<Listing>) {
  <div class="price-and-description">
    <Field label="Price ($)" inputmode="decimal" value={edit @listing.price} required/>
    <Field
      label="Description"
      placeholder="What customers will read"
      value={edit @listing.description}
    />
  </div>
  <fieldset>
    <legend>"Picture"</legend>
    <div class="pictures">
      for picture in Picture.all {
        <label title={picture.label}>
          <input
            type="radio"
            aria-label={picture.label}
            value={picture.name}
            checked={edit @listing.picture}
          />
          <DishPicture picture={picture} class="choice"/>
        </label>
      }
    </div>
  </fieldset>
}
