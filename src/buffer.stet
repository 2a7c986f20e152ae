// The player's buffer. Bytes come in by one download at a time and leave through the screen, and
// this module accounts for each of them. It decides nothing about quality or timing.
import ./download { Download }
import ./units { Millis, Span, Speed }
import ./video { Video }

// Where the downloaded bytes went.
pub type Ledger {
  pub readonly downloaded: Int,
  pub readonly played: Int,
  pub readonly abandoned: Int,
  pub readonly skipped: Int,
  pub readonly buffered: Int,  // This includes a download that's under way.
}
  claim @downloaded == @played + @abandoned + @skipped + @buffered

// A segment that has arrived. Its bytes count as played as soon as any of it has been shown.
type Held { download: Download, is_shown: Bool = false }

fn Held.unplayed(self) -> Int {
  if @is_shown { 0 } else { @download.size }
}

spec fn is_request_for(request: Download, movie: Video, segment: Int) -> Bool {
  request.segment == segment
    and 0 <= segment < movie.segments.size
    and movie.segments[segment].sizes.get(request.quality) == request.size
}

pub type Buffer {
  pub readonly video: Frozen<Video>,
  pub readonly position: Millis = 0,
  pub readonly segment: Size = 0,  // The one that `position` is in.
  held: Deque<Held> = Deque(),
  pub readonly download: Download? = none,
  pub readonly downloaded: Int = 0,
  pub readonly played: Int = 0,
  pub readonly abandoned: Int = 0,
  pub readonly skipped: Int = 0,
}
  claim @downloaded
    == @played + @abandoned + @skipped + @held.items().sum(held => held.unplayed()) + @in_flight()

  // It holds whole segments only, from the playhead on and with no gaps, and fetches the next.
  claim every at in 0..@held.size {
    is_request_for(@held[at].download, @video.value, @segment + at)
      and @held[at].download.received() == @held[at].download.size
  }
  claim if @download is some(request) {
    is_request_for(request, @video.value, @segment + @held.size)
  }
  claim if @video.segments.get(@segment) is some(current) {
    current.start <= @position < current.end
  } else {
    @segment == @video.segments.size and @position == @video.value.length()
  }

pub fn Buffer.new(movie: Frozen<Video>) -> Buffer { Buffer { video: movie } }

fn Buffer.in_flight(self) -> Int { @download?.received() else 0 }

pub fn Buffer.next_segment(self) -> Size { @segment + @held.size }

pub fn Buffer.is_empty(self) -> Bool { @held.is_empty() }

pub fn Buffer.has_the_rest(self) -> Bool { @next_segment() == @video.segments.size }

pub fn Buffer.is_finished(self) -> Bool { @segment == @video.segments.size }

// How long playback could go on if nothing more arrived.
pub fn Buffer.level(self) -> Millis {
  if @is_empty() { 0 } else { @video.segments[@next_segment() - 1].end - @position }
}

pub fn Buffer.left_in_segment(self) -> Span { @video.segments[@segment].end - @position }

pub fn Buffer.ledger(self) -> Ledger {
  claim result.downloaded == @downloaded and result.played == @played
  claim result.abandoned == @abandoned and result.skipped == @skipped

  buffered = @held.map(held => held.unplayed()).sum() + @in_flight()
  Ledger {
    downloaded: @downloaded,
    played: @played,
    abandoned: @abandoned,
    skipped: @skipped,
    buffered,
  }
}

pub fn Buffer.request(edit self, quality: Size) {
  require @download is none
  claim identical(self, Buffer { ..old self, download: @download })

  segment = @next_segment()
  @download = Download(segment, quality, @video.segments[segment].sizes[quality])
}

// Time passes for the download, and nothing arrives.
pub fn Buffer.wait(edit self, speed: Speed, duration: Span) {
  claim identical(self, Buffer { ..old self, download: @download })

  edit request = @download else panic("there's no download to wait for")
  request.wait(speed, duration)
}

// Returns the download if this completes it.
pub fn Buffer.receive(edit self, speed: Speed, duration: Span) -> Download? {
  // Bytes are counted as the network carries them, give or take one that's partly there.
  claim 0 <= @downloaded - old @downloaded <= (speed * duration).ceil_div(8000)

  // They start out as buffered.
  claim @played == old @played and @abandoned == old @abandoned and @skipped == old @skipped

  var request = try @download
  before = request.received()
  request.receive(speed, duration)
  @downloaded += request.received() - before
  if not request.is_complete() {
    @download = request
    return none
  }

  @download = none
  @held.push_back(Held { download: request })
  request
}

pub fn Buffer.abandon(edit self) -> Download {
  // What had arrived of it is abandoned, and nothing else moves.
  claim old @download == result and @abandoned == old @abandoned + result.received()
  claim identical(self, Buffer { ..old self, download: none, abandoned: @abandoned })

  request = @download.take() else panic("there's no download to abandon")
  @abandoned += request.received()
  request
}

// Plays some or all of what's left of the playhead's segment, and returns its quality.
pub fn Buffer.play(edit self, duration: Span) -> Size {
  require not @is_empty() and duration <= @left_in_segment()

  // What's shown is part of one segment, and every byte of that had arrived.
  spec shown = (old @video).segments[old @segment]
  spec arrived = (old @held)[0].download.received()
  claim @position == old @position + duration
  claim shown.start <= old @position and @position <= shown.end
  claim arrived == shown.sizes[result]

  // Its bytes are played the first time that any of it is shown, and nothing is wasted.
  claim @played == old @played + if (old @held)[0].is_shown { 0 } else { arrived }
  claim if @segment == old @segment { @held[0].is_shown }
  claim @downloaded == old @downloaded and @abandoned == old @abandoned and @skipped == old @skipped

  quality = @held[0].download.quality
  @played += @held[0].unplayed()
  @held[0].is_shown = true
  @position += duration
  if @position == @video.segments[@segment].end {
    proof sum_without(@held.items(), 0, held => held.unplayed())
    @held.pop_front()
    @segment += 1
  }

  quality
}

// Moves the playhead, and skips whatever doesn't lead on from there. Returns the download if this
// cuts it off.
pub fn Buffer.seek(edit self, position: Millis) -> Download? {
  require position < @video.value.length()
  claim @position == position and @downloaded == old @downloaded and @played == old @played

  // What it drops is skipped, and it only drops what's behind the playhead or can't be reached.
  claim @abandoned == old @abandoned
  claim if old @segment <= @segment <= (old self).next_segment() {
    result is none and @download == old @download and @next_segment() == (old self).next_segment()
  } else {
    result == old @download and @download is none and @is_empty()
  }

  target = @video.value.segment_at(position)
  is_within_reach = @segment <= target <= @next_segment()
  for _ in 0..if is_within_reach { target - @segment } else { @held.size } {
    @skipped += @held[0].unplayed()
    @held.pop_front()
  }

  @segment = target
  @position = position
  if is_within_reach { return none }
  cut_off = try @download.take()
  @skipped += cut_off.received()
  cut_off
}
