import ../rules/field { Field, Plot }

// The plots as they lie on the ground. The caller draws what's in each.
pub view FieldMap(field: Field, label: Str, tile: view(Plot), ...div) {
  <div class="field-map" role="group" aria-label={label} style.--columns="{field.columns()}" ...>
    for plot in field.plots key plot.number() {
      <div style.grid-row="{plot.row}" style.grid-column="{plot.column}">tile(plot)</div>
    }
  </div>
}
