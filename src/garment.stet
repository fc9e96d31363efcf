// A garment that has been cut. Its flags are worked out from the sheet each time and never saved,
// so no way of correcting a figure can forget to raise one.
import ../share/lengths { Length }
import ../share/measures { Measure }
import ./sheet { Figure, Sheet }

pub type GarmentName = Text
  where not it.is_blank() and it.char_count() <= 80, "Name the garment, in up to 80 characters."

// A figure that cloth was cut from. `number` is its number on the sheet.
pub data UsedFigure { number: Int, measure: Measure, length: Length }

pub type Remedy = recut | altered | left_as_cut

// What was done about one flag. `length` is the corrected figure that it was done for.
pub data Settlement {
  measure: Measure,
  length: Length,
  remedy: Remedy,
  settled_by: Text,
  at: Moment,
}

pub type Stroke = struck_out | put_back

// One striking out, or one putting back.
pub data Striking { stroke: Stroke, made_by: Text, at: Moment }

pub data Garment {
  name: GarmentName,
  cut_from: List<UsedFigure>,
  cut_by: Text,
  cut_at: Moment,
  settlements: List<Settlement> = [],
  strikings: List<Striking> = [],
}

pub fn Garment.is_struck_out(self) -> Bool { @strikings.last()?.stroke == :struck_out }

pub data Flag { measure: Measure, made_to: Length, now: Length }

// The figure that it was cut from, or the one that it was last recut or altered for.
fn Garment.made_to(self, used: UsedFigure) -> Length {
  claim if every it in @settlements { it.measure != used.measure } { result == used.length }

  sewn =
    @settlements.last_where(it => it.measure == used.measure and it.remedy is :recut | :altered)
  sewn?.length else used.length
}

fn Garment.flag(self, sheet: Sheet, used: UsedFigure) -> Flag? {
  (made_to, now) = (@made_to(used), try sheet.length(used.measure))
  if now.nanometers() == made_to.nanometers() { return none }
  is_left = @settlements.last_where(it => it.measure == used.measure) is some(last)
    and last.remedy is :left_as_cut
    and last.length.nanometers() == now.nanometers()
  if is_left { return none }
  Flag { measure: used.measure, made_to, now }
}

pub fn Garment.flags(self, sheet: Sheet) -> List<Flag> {
  claim every used in @cut_from {
    if @needs_flag(sheet, used) {
      any flag in result { flag.measure == used.measure }
    }
  }

  claim every flag in result {
    any used in @cut_from {
      @needs_flag(sheet, used)
        and flag.measure == used.measure
        and flag.made_to == @made_to(used)
        and sheet.length(used.measure) == flag.now
    }
  }

  // Nobody is sent to alter a garment from a length that its cloth never had.
  claim every flag in result {
    (any used in @cut_from { used.measure == flag.measure and used.length == flag.made_to })
      or (any done in @settlements {
        done.remedy is :recut | :altered
          and done.measure == flag.measure
          and done.length == flag.made_to
      })
  }

  if @is_struck_out() { return [] }
  @cut_from.filter_map(used => @flag(sheet, used))
}

// The measurements that it was cut from, and that have been sent back. These aren't flags.
pub fn Garment.out_for_retake(self, sheet: Sheet) -> List<Measure> {
  claim every measure: Measure {
    result.has(measure)
      == (not @is_struck_out()
        and sheet.retakes.has(measure)
        and any used in @cut_from { used.measure == measure })
  }

  if @is_struck_out() { return [] }
  @cut_from.map(used => used.measure).filter(measure => sheet.status(measure) is :sent_back)
}

spec fn Garment.needs_flag(self, sheet: Sheet, used: UsedFigure) -> Bool {
  not @is_struck_out()
    and sheet.length(used.measure) is some(now)
    and now.nanometers() != @made_to(used).nanometers()
    and not @was_last_left_for(used.measure, now)
}

// Whether the last word on this measurement was to leave the garment as cut, for this very length.
spec fn Garment.was_last_left_for(self, measure: Measure, length: Length) -> Bool {
  any i in 0..@settlements.size {
    @settlements[i].measure == measure
      and @settlements[i].remedy is :left_as_cut
      and @settlements[i].length.nanometers() == length.nanometers()
      and (every later in i + 1..@settlements.size { @settlements[later].measure != measure })
  }
}

// With the claim in `made_to`, this says what a garment is made to after any history.
pub proof fn only_sewing_changes_the_cloth(
  before: Garment,
  done: Settlement,
  after: Garment,
  used: UsedFigure,
) {
  require after.settlements == before.settlements + [done]

  spec is_sewn = done.measure == used.measure and done.remedy is :recut | :altered
  claim after.made_to(used) == if is_sewn { done.length } else { before.made_to(used) }
}

// Recording any remedies for just a garment's flags leaves it with none.
pub proof fn settling_clears_flags(
  before: Garment,
  done: [Settlement],
  after: Garment,
  sheet: Sheet,
) {
  spec flags = before.flags(sheet)

  require after.cut_from == before.cut_from and after.strikings == before.strikings
  require after.settlements == before.settlements + done
  require done.size == flags.size and every i in 0..done.size {
    done[i].measure == flags[i].measure and done[i].length == flags[i].now
  }

  claim after.flags(sheet).is_empty()

  prove every used in after.cut_from { not after.needs_flag(sheet, used) } by {
    settling_clears_a_flag(before, done, after, sheet, used)
  }
}

proof fn settling_clears_a_flag(
  before: Garment,
  done: [Settlement],
  after: Garment,
  sheet: Sheet,
  used: UsedFigure,
) {
  require after.settlements == before.settlements + done and after.strikings == before.strikings
  require every it in done { sheet.length(it.measure) == it.length }
  require if before.needs_flag(sheet, used) {
    any it in done { it.measure == used.measure }
  }

  claim not after.needs_flag(sheet, used)
}

// However often it was struck out, and whatever was corrected meanwhile.
pub proof fn putting_back_misses_no_flag(put_back: Garment, never_struck: Garment, sheet: Sheet) {
  require put_back.strikings.last()?.stroke == :put_back and never_struck.strikings.is_empty()
  require put_back.cut_from == never_struck.cut_from
  require put_back.settlements == never_struck.settlements

  claim put_back.flags(sheet) == never_struck.flags(sheet)

  same_flags_for(put_back.cut_from, put_back, never_struck, sheet)
}

proof fn same_flags_for(figures: [UsedFigure], one: Garment, other: Garment, sheet: Sheet) {
  require one.settlements == other.settlements

  claim figures.filter_map(used => one.flag(sheet, used))
    == figures.filter_map(used => other.flag(sheet, used))

  if figures.size > 0 {
    same_flags_for(figures[..figures.size - 1], one, other, sheet)
  }
}

// The harm to rule out is a garment that goes on being sewn to a figure that has just been
// corrected, when nobody chose that. Nothing calls this, since it's only here to be proved.
pub fn a_correction_flags(
  take sheet: Sheet,
  garment: Garment,
  used: UsedFigure,
  correction: Figure,
) -> Bool {
  proved require correction.is_fresh()
  claim result or garment.was_last_left_for(used.measure, correction.length)

  is_affected = not garment.is_struck_out()
    and garment.cut_from.has(used)
    and correction.measure == used.measure
    and correction.length.nanometers() != garment.made_to(used).nanometers()
  sheet.add_figure(correction)
  not is_affected or not garment.flags(sheet).is_empty()
}
