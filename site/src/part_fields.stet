// The fields for one part, with its terms on cut tape and on reels.
import ./entry { BreakEntry, OfferEntry, PartEntry }
import ./offer { Packaging }

// A price list always ends in a blank row, which is where the next break is typed.
fn add_spare_row(edit rows: List<BreakEntry>) {
  if rows.last()?.is_blank() != true { rows.push(BreakEntry {}) }
}

pub fn with_spare_rows(take part: PartEntry) -> PartEntry {
  add_spare_row(edit part.tape.breaks)
  add_spare_row(edit part.reel.breaks)
  part
}

pub view PartFields(edit part: PartEntry, is_substitute: Bool, on.remove) {
  <div class="identity">
    <label class="number-field">
      "Part number"
      <input id="number" class="part-number" spellcheck="false" value={edit @part.number}/>
    </label>
    if is_substitute {
      <label class="approval">
        <input type="checkbox" role="switch" checked={edit @part.is_approved}/>
        "Approved for this line"
      </label>
      <button type="button" class="ghost danger" on.click={on.remove()}>"Remove substitute"</button>
    }
  </div>
  <div class="offers">
    <OfferFields packaging={:tape} terms={edit @part.tape}/>
    <OfferFields packaging={:reel} terms={edit @part.reel}/>
  </div>
}

view OfferFields(packaging: Packaging, edit terms: OfferEntry) {
  <div
    class="offer"
    class.off={not @terms.is_sold}
    role="group"
    aria-label="{packaging.label} terms"
  >
    <label class="sold">
      <input id="sold-{packaging.name}" type="checkbox" checked={edit @terms.is_sold}/>
      {packaging.label}
    </label>
    if @terms.is_sold {
      <label>
        {packaging.multiple_label}
        <input id="multiple-{packaging.name}" inputmode="numeric" value={edit @terms.multiple}/>
      </label>
      <label>
        "Pieces in stock"
        <input id="stock-{packaging.name}" inputmode="numeric" value={edit @terms.stock}/>
      </label>
      <PriceRows packaging={packaging} rows={edit @terms.breaks}/>
      <small>"The lowest quantity is the minimum order. To drop a price, clear its row."</small>
    }
  </div>
}

view PriceRows(packaging: Packaging, edit rows: List<BreakEntry>) {
  <span class="heading">"From this many"</span>
  <span class="heading">"Price each, in $"</span>
  for at in 0..@rows.size {
    <input
      id="from-{packaging.name}-{at}"
      aria-label="{packaging.label} quantity {at + 1}"
      inputmode="numeric"
      placeholder="Pieces"
      value={edit @rows[at].from}
      on.input={add_spare_row(edit @rows)}
    />
    <input
      id="price-{packaging.name}-{at}"
      aria-label="{packaging.label} price {at + 1}"
      inputmode="decimal"
      placeholder="Price"
      value={edit @rows[at].price}
      on.input={add_spare_row(edit @rows)}
    />
  }
}
