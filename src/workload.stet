// Decides whether a report's work is worth sharing among the cores.
import parallel
import ./terms { Company }

// With fewer, a report is finished in about the time that it takes to start the threads.
const many_agreements = 48

pub inline fn share_out<T, U>(company: Company, jobs: [T], work: pure fn(T) -> U) -> List<U> {
  if company.agreements.size < many_agreements { jobs.map(work) } else { parallel.map(jobs, work) }
}
