// What a scheduler has done so far, and what it still has to keep.
part of schedule

spec fn Scheduler.layout(self) -> Layout { @listing.job.layout }

spec fn Scheduler.is_output_row(self, row: RowIndex) -> Bool {
  @layout().is_data_row(row) and @listing.job.writable.has(row) and not @all_spare_rows.has(row)
}

spec fn Scheduler.is_for(self, job: Job, spare_rows: [RowIndex], outputs: [Output]) -> Bool {
  @listing.job == job
    and @all_spare_rows == spare_rows
    and outputs.all_distinct(output => output.row)
    and every output in outputs { @is_output_row(output.row) }
}

spec fn Scheduler.has_output(self, output: Output) -> Bool {
  @listing.signals[output.row] == output.signal
}

spec fn Scheduler.keeps_outputs(self, earlier: Scheduler) -> Bool {
  @listing.job == earlier.listing.job
    and @all_spare_rows == earlier.all_spare_rows
    and every row: RowIndex {
      not @is_output_row(row) or @listing.signals[row] == earlier.listing.signals[row]
    }
}
