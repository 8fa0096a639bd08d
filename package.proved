stet 20270105-b000e3838
source sha384:6d1fcc5837305607d0caeaeb9b0097b929ad5204acd433c0294d352f746bc07c3c6ac345e1aa495ceb64057a2575d69f

version 5
./src/alignment
  (its check supposed facts of unnamed instances)
  align owes ./src/alignment.align()
  align never panics owes ./src/alignment.align()
./src/bits
  (its check supposed facts of unnamed instances)
  Code.is_tidy
  Code.then
  CodeSize#unmet
  CodeSize#where
  CodeSize.of
  PendingSize#where
  Writer.bytes#default
  Writer.contents owes ./src/bits.Writer
  Writer.finish owes ./src/bits.Writer
  Writer.new owes ./src/bits.Writer
  Writer.pending#default
  Writer.pending_size#default
  Writer.put owes ./src/bits.Writer owes ./src/bits.Writer.put()
  Writer.size owes ./src/bits.Writer
  are_shifted
  bit_at
  bit_of_byte
  bits_are_added
  bits_of_joined
  bytes_of
  extra_pairs
  has_bytes
  has_code
  is_view
  last_word
  max_code_size
  number_code
  number_code_is_least
  number_reads_back
  peek
  read_number
  share_bits
  splits
  starts_with
  value_reads_back
  view_moves
  views_agree
  word_follows
  word_has_bits
./src/decoder
  (its check supposed facts of unnamed instances)
  Body.decoded_count#default
  Body.earlier_rows#default
  Body.has_read_all owes ./src/decoder.Body owes ./src/history.History
  Body.is_at owes ./src/decoder.Body owes ./src/history.History
  Body.is_done
  Body.open_group
  Body.place owes ./src/decoder.Body owes ./src/history.History
  Body.read owes ./src/decoder.Body owes ./src/decoder.Body.read() owes ./src/decoder.Body.read_label() owes ./src/decoder.Body.read_triangles() owes ./src/history.History owes ./src/history.History.push_vertex() owes ./src/history.History.record()
  Body.read_label owes ./src/decoder.Body owes ./src/decoder.Body.read_label() owes ./src/history.History
  Body.read_triangles owes ./src/decoder.Body owes ./src/decoder.Body.read_triangles() owes ./src/history.History owes ./src/history.History.push_vertex() owes ./src/history.History.record()
  Body.rows owes ./src/decoder.Body owes ./src/history.History
  Body.waits_at owes ./src/decoder.Body owes ./src/history.History
  Body.yielded owes ./src/decoder.Body owes ./src/history.History
  Damaged.name#cells
  Damaged.text#meets#Shown
  Damaged.word_#cells
  Decoder.damage#default
  Decoder.finish owes ./src/decoder.Body owes ./src/decoder.Decoder owes ./src/decoder.Reader owes ./src/history.History
  Decoder.finish never panics owes ./src/decoder.Body owes ./src/decoder.Decoder owes ./src/decoder.Reader owes ./src/history.History
  Decoder.header owes ./src/decoder.Body owes ./src/decoder.Decoder owes ./src/decoder.Reader owes ./src/history.History
  Decoder.is_done owes ./src/decoder.Body owes ./src/decoder.Decoder owes ./src/decoder.Reader owes ./src/history.History
  Decoder.new owes ./src/decoder.Body owes ./src/decoder.Decoder owes ./src/decoder.Reader owes ./src/history.History
  Decoder.open_group owes ./src/decoder.Body owes ./src/decoder.Decoder owes ./src/decoder.Reader owes ./src/history.History
  Decoder.push owes ./src/decoder.Body owes ./src/decoder.Body.read() owes ./src/decoder.Body.read_label() owes ./src/decoder.Body.read_triangles() owes ./src/decoder.Decoder owes ./src/decoder.Reader owes ./src/decoder.Reader.advance() owes ./src/history.History owes ./src/history.History.push_vertex() owes ./src/history.History.record()
  Decoder.push never panics owes ./src/decoder.Body owes ./src/decoder.Body.read() owes ./src/decoder.Body.read_label() owes ./src/decoder.Body.read_triangles() owes ./src/decoder.Decoder owes ./src/decoder.Reader owes ./src/decoder.Reader.advance() owes ./src/history.History owes ./src/history.History.push_vertex() owes ./src/history.History.record()
  Decoder.push_grouped owes ./src/decoder.Body owes ./src/decoder.Body.read() owes ./src/decoder.Body.read_label() owes ./src/decoder.Body.read_triangles() owes ./src/decoder.Decoder owes ./src/decoder.Reader owes ./src/decoder.Reader.advance() owes ./src/history.History owes ./src/history.History.push_vertex() owes ./src/history.History.record()
  Decoder.push_grouped never panics owes ./src/decoder.Body owes ./src/decoder.Body.read() owes ./src/decoder.Body.read_label() owes ./src/decoder.Body.read_triangles() owes ./src/decoder.Decoder owes ./src/decoder.Reader owes ./src/decoder.Reader.advance() owes ./src/history.History owes ./src/history.History.push_vertex() owes ./src/history.History.record()
  Decoder.reader#default owes ./src/decoder.Body owes ./src/decoder.Reader owes ./src/history.History
  Decoder.received#default
  Decoder.take_in owes ./src/decoder.Body owes ./src/decoder.Body.read() owes ./src/decoder.Body.read_label() owes ./src/decoder.Body.read_triangles() owes ./src/decoder.Decoder owes ./src/decoder.Reader owes ./src/decoder.Reader.advance() owes ./src/history.History owes ./src/history.History.push_vertex() owes ./src/history.History.record()
  Decoder.vertices_needed owes ./src/decoder.Body owes ./src/decoder.Decoder owes ./src/decoder.Reader owes ./src/history.History
  Reader.advance owes ./src/decoder.Body owes ./src/decoder.Body.read() owes ./src/decoder.Body.read_label() owes ./src/decoder.Body.read_triangles() owes ./src/decoder.Reader owes ./src/decoder.Reader.advance() owes ./src/history.History owes ./src/history.History.push_vertex() owes ./src/history.History.record()
  Reader.body#default
  Reader.drop_used_bytes owes ./src/decoder.Body owes ./src/decoder.Reader owes ./src/history.History
  Reader.has_caught_up owes ./src/decoder.Body owes ./src/decoder.Reader owes ./src/history.History
  Reader.has_only_padding owes ./src/decoder.Body owes ./src/decoder.Reader owes ./src/history.History
  Reader.has_read_all owes ./src/decoder.Body owes ./src/decoder.Reader owes ./src/history.History
  Reader.header
  Reader.is_at_end owes ./src/decoder.Body owes ./src/decoder.Reader owes ./src/history.History
  Reader.is_done
  Reader.is_within owes ./src/decoder.Body owes ./src/decoder.Reader owes ./src/history.History
  Reader.padded_size
  Reader.position#default
  Reader.position_in owes ./src/decoder.Body owes ./src/decoder.Reader owes ./src/history.History
  Reader.rows owes ./src/decoder.Body owes ./src/decoder.Reader owes ./src/history.History
  Reader.unread#default
  Reader.word_offset#default
  Reader.yielded owes ./src/decoder.Body owes ./src/decoder.Reader owes ./src/history.History
  WordOffset#where
  grew_alike
  is_tail
  only_grew_below
  place_is_kept owes ./src/decoder.Body owes ./src/decoder.Reader owes ./src/history.History
./src/encoder
  (its check supposed facts of unnamed instances)
  Encoder.earlier_rows#default
  Encoder.finish owes ./src/bits.Writer owes ./src/encoder.Encoder.finish() owes ./src/history.History owes ./src/renumbering.Numbering owes ./src/renumbering.Renumbering owes ./src/renumbering.number()
  Encoder.has_encoded owes ./src/bits.Writer owes ./src/history.History owes ./src/renumbering.Numbering
  Encoder.new owes ./src/bits.Writer owes ./src/bits.Writer.put() owes ./src/encoder.Encoder.new() owes ./src/header.write() owes ./src/history.History owes ./src/renumbering.Numbering
  Encoder.place owes ./src/bits.Writer owes ./src/history.History owes ./src/renumbering.Numbering
  Encoder.write_label owes ./src/bits.Writer owes ./src/bits.Writer.put() owes ./src/encoder.Encoder.write_label() owes ./src/history.History owes ./src/renumbering.Numbering
  are_encoded owes ./src/renumbering.Renumbering
  are_rows_of
  form_is_written
  has_written
  is_whole
  no_bits_are_fewer owes ./src/history.History
  prefetch_distance
  stays_written
  write_grouped_stream owes ./src/bits.Writer owes ./src/bits.Writer.put() owes ./src/encoder.Encoder.finish() owes ./src/encoder.Encoder.new() owes ./src/encoder.Encoder.write_label() owes ./src/encoder.Encoder.write_triangles() owes ./src/encoder.write_grouped_stream() owes ./src/encoder.write_stream() owes ./src/header.write() owes ./src/history.History owes ./src/history.History.push_vertex() owes ./src/history.History.record() owes ./src/renumbering.Numbering owes ./src/renumbering.Numbering.add() owes ./src/renumbering.Numbering.swap_last_two() owes ./src/renumbering.Renumbering owes ./src/renumbering.number() owes ./src/shortest.shorter_if_swapped()
  write_grouped_stream never panics owes ./src/bits.Writer owes ./src/bits.Writer.put() owes ./src/encoder.Encoder.finish() owes ./src/encoder.Encoder.new() owes ./src/encoder.Encoder.write_label() owes ./src/encoder.Encoder.write_triangles() owes ./src/encoder.write_grouped_stream() owes ./src/encoder.write_stream() owes ./src/header.write() owes ./src/history.History owes ./src/history.History.push_vertex() owes ./src/history.History.record() owes ./src/renumbering.Numbering owes ./src/renumbering.Numbering.add() owes ./src/renumbering.Numbering.swap_last_two() owes ./src/renumbering.Renumbering owes ./src/renumbering.number() owes ./src/shortest.shorter_if_swapped()
  write_stream owes ./src/bits.Writer owes ./src/bits.Writer.put() owes ./src/encoder.Encoder.finish() owes ./src/encoder.Encoder.new() owes ./src/encoder.Encoder.write_label() owes ./src/encoder.Encoder.write_triangles() owes ./src/encoder.write_grouped_stream() owes ./src/encoder.write_stream() owes ./src/header.write() owes ./src/history.History owes ./src/history.History.push_vertex() owes ./src/history.History.record() owes ./src/renumbering.Numbering owes ./src/renumbering.Numbering.add() owes ./src/renumbering.Numbering.swap_last_two() owes ./src/renumbering.Renumbering owes ./src/renumbering.number() owes ./src/shortest.shorter_if_swapped()
  write_stream never panics owes ./src/bits.Writer owes ./src/bits.Writer.put() owes ./src/encoder.Encoder.finish() owes ./src/encoder.Encoder.new() owes ./src/encoder.Encoder.write_label() owes ./src/encoder.Encoder.write_triangles() owes ./src/encoder.write_grouped_stream() owes ./src/encoder.write_stream() owes ./src/header.write() owes ./src/history.History owes ./src/history.History.push_vertex() owes ./src/history.History.record() owes ./src/renumbering.Numbering owes ./src/renumbering.Numbering.add() owes ./src/renumbering.Numbering.swap_last_two() owes ./src/renumbering.Renumbering owes ./src/renumbering.number() owes ./src/shortest.shorter_if_swapped()
./src/format
  (its check supposed facts of unnamed instances)
  age_at
  corner_at
  corner_is_local
  counts_in
  edge_at
  form_at
  form_is_local
  label_at
  label_is_local
  no_number_is_shorter
  number_at
  number_is_local
  number_is_read
  number_is_spelled
  offset_of
  tip_at
  value_at
  value_is_local
  value_is_low_bits
  version_is_first_byte
  word_starts_with
./src/forms
  (its check supposed facts of unnamed instances)
  Age#unmet
  Age#where
  Age.of
  Corner.code
  Corner.name#cells
  Corner.size
  Corner.word_#cells
  Form.name#cells
  Form.size
  Form.word_#cells
  Form.write owes ./src/bits.Writer owes ./src/bits.Writer.put()
  Tip.code
  Tip.name#cells
  Tip.word_#cells
  age_code
  attached_code
  attached_is_read
  attached_reads_back
  codes_start_with_themselves
  corner_is_read
  corner_is_spelled
  corner_reads_back
  edge_code
  edge_is_read
  edge_reads_back
  form_is_spelled
  from_zigzag
  has_codes
  loose_code
  loose_is_recognized
  no_corner_is_shorter
  no_spelling_is_shorter
  offset_code
  read
  read_age
  read_attached
  read_corner
  read_edge
  read_offset
  read_tip
  recent_count
  tip_is_read
  tip_reads_back
  zigzag
./src/group_order
  (its check supposed facts of unnamed instances)
  group_order owes ./src/group_order.group_order() owes ./src/group_order.label_runs() owes ./src/group_order.walk_group() owes ./src/neighbors.Spokes.new() owes ./src/neighbors.find_twins() owes ./src/ordering.Trail.next_entry() owes ./src/ordering.Walk.cover_patch() owes ./src/ordering.walk_order() owes ./src/ordering.walk_surface() owes ./src/patches.cut_into_patches() owes ./src/patches.find_patches() owes ./src/patches.has_long_laps() owes ./src/renumbering.Numbering owes ./src/renumbering.Numbering.add() owes ./src/renumbering.number()
  group_order never panics owes ./src/group_order.group_order() owes ./src/group_order.label_runs() owes ./src/group_order.walk_group() owes ./src/neighbors.Spokes.new() owes ./src/neighbors.find_twins() owes ./src/ordering.Trail.next_entry() owes ./src/ordering.Walk.cover_patch() owes ./src/ordering.walk_order() owes ./src/ordering.walk_surface() owes ./src/patches.cut_into_patches() owes ./src/patches.find_patches() owes ./src/patches.has_long_laps() owes ./src/renumbering.Numbering owes ./src/renumbering.Numbering.add() owes ./src/renumbering.number()
  has_own_triangles
  label_runs owes ./src/group_order.label_runs()
  walk_group owes ./src/group_order.walk_group() owes ./src/neighbors.Spokes.new() owes ./src/neighbors.find_twins() owes ./src/ordering.Trail.next_entry() owes ./src/ordering.Walk.cover_patch() owes ./src/ordering.walk_order() owes ./src/ordering.walk_surface() owes ./src/patches.cut_into_patches() owes ./src/patches.find_patches() owes ./src/patches.has_long_laps() owes ./src/renumbering.Numbering owes ./src/renumbering.Numbering.add() owes ./src/renumbering.number()
./src/groups
  (its check supposed facts of unnamed instances)
  GroupLabel.end
  LabelCode.resolve
  LabelCode.write owes ./src/bits.Writer owes ./src/bits.Writer.put()
  code_of
  divide
  end_of
  end_of_latest
  least_number_after
  read
  row_of
./src/header
  (its check supposed facts of unnamed instances)
  aligned_grouped_version
  aligned_plain_version
  aligned_version
  grouped_version
  has_labels
  implied_label
  is_aligned
  is_known
  plain_version
  read
  word_size
  write owes ./src/bits.Writer owes ./src/bits.Writer.put() owes ./src/header.write()
./src/history
  (its check supposed facts of unnamed instances)
  EdgeCount#unmet
  EdgeCount#where
  EdgeCount.of
  History.add_to_fan owes ./src/history.History
  History.beyond owes ./src/history.History
  History.drop_edges owes ./src/history.History
  History.edge
  History.edge_count#default
  History.edges#default
  History.fans#default
  History.has_edges owes ./src/history.History
  History.has_fans owes ./src/history.History
  History.has_vertices owes ./src/history.History
  History.is_faithful owes ./src/history.History
  History.is_in_window
  History.is_valid owes ./src/history.History
  History.new owes ./src/history.History
  History.newest_edge#default
  History.newest_vertex#default
  History.push_edge owes ./src/history.History
  History.push_vertex owes ./src/history.History owes ./src/history.History.push_vertex()
  History.record owes ./src/history.History owes ./src/history.History.push_vertex() owes ./src/history.History.record()
  History.resolve owes ./src/history.History
  History.resolve never panics owes ./src/history.History
  History.resolve_corner
  History.resolve_tip owes ./src/history.History
  History.resolve_tip never panics owes ./src/history.History
  History.used_count#default
  History.vertex
  History.vertices#default
  Slot#where
  if_used
  newer
  older
  rim_window
  slot_at
  used_with
./src/mesh
  (its check supposed facts of unnamed instances)
  TriangleCount#unmet
  TriangleCount#where
  TriangleCount.of
  VertexCount#unmet
  VertexCount#where
  VertexCount.of
  are_below
  has_same_corners
  is_in_first_use_order
  is_rotation
  is_same_face
  is_used
  rotated
  skips_no_vertex
  vertex_span
./src/neighbors
  (its check supposed facts of unnamed instances)
  Spokes.fit
  Spokes.new owes ./src/neighbors.Spokes.new()
  are_placed_from
  are_sides
  count_below
  count_from
  count_grows
  find_twins owes ./src/neighbors.find_twins()
  find_twins never panics owes ./src/neighbors.find_twins()
  max_triangle_count
  next_side
  no_side
  prefetch_distance
  previous_side
  start_of
./src/ordering
  (its check supposed facts of unnamed instances)
  Trail.fits
  Trail.next_entry owes ./src/ordering.Trail.next_entry()
  Trail.triangles#default
  Walk.cover_patch owes ./src/ordering.Walk.cover_patch()
  Walk.has_kept
  Walk.is_consistent
  Walk.order#default
  Walk.passed#default
  Walk.work_left
  all_listed
  is_unvisited
  lists_each_once
  walk_order owes ./src/neighbors.Spokes.new() owes ./src/neighbors.find_twins() owes ./src/ordering.Trail.next_entry() owes ./src/ordering.Walk.cover_patch() owes ./src/ordering.walk_order() owes ./src/ordering.walk_surface() owes ./src/patches.cut_into_patches() owes ./src/patches.find_patches() owes ./src/patches.has_long_laps()
  walk_surface owes ./src/ordering.Trail.next_entry() owes ./src/ordering.Walk.cover_patch() owes ./src/ordering.walk_surface()
./src/patches
  (its check supposed facts of unnamed instances)
  cut_into_patches owes ./src/patches.cut_into_patches() owes ./src/patches.find_patches()
  cut_into_patches never panics owes ./src/patches.cut_into_patches() owes ./src/patches.find_patches()
  find_patches owes ./src/patches.find_patches()
  has_long_laps owes ./src/patches.has_long_laps()
  has_long_laps never panics owes ./src/patches.has_long_laps()
  longest_rim
  no_patch
  run_size
  sample_size
  work_left
./src/renumbering
  (its check supposed facts of unnamed instances)
  Numbering.add owes ./src/renumbering.Numbering owes ./src/renumbering.Numbering.add() owes ./src/renumbering.number()
  Numbering.add never panics owes ./src/renumbering.Numbering owes ./src/renumbering.Numbering.add() owes ./src/renumbering.number()
  Numbering.clear owes ./src/renumbering.Numbering
  Numbering.clear never panics owes ./src/renumbering.Numbering
  Numbering.finish owes ./src/renumbering.Numbering owes ./src/renumbering.Renumbering owes ./src/renumbering.number()
  Numbering.finish never panics owes ./src/renumbering.Numbering owes ./src/renumbering.Renumbering owes ./src/renumbering.number()
  Numbering.new owes ./src/renumbering.Numbering
  Numbering.swap_last_two owes ./src/renumbering.Numbering owes ./src/renumbering.Numbering.swap_last_two()
  Numbering.swap_last_two never panics owes ./src/renumbering.Numbering owes ./src/renumbering.Numbering.swap_last_two()
  Renumbering.apply owes ./src/renumbering.Renumbering
  Renumbering.apply_in_place owes ./src/renumbering.Renumbering
  Renumbering.check_size
  Renumbering.keeps_unused_in_order owes ./src/renumbering.Renumbering
  Renumbering.puts_unused_last owes ./src/renumbering.Renumbering
  WrongSize.text#meets#Shown
  are_bound_for
  is_moved
  is_partial_map
  is_renamed
  no_longer
  number owes ./src/renumbering.number()
  stand_for
  stands_for
  undoes
  unnumbered
./src/shortest
  (its check supposed facts of unnamed instances)
  attached_choice owes ./src/history.History
  can_come_next owes ./src/history.History
  common_choice owes ./src/history.History
  edge_age owes ./src/history.History
  exchanged
  is_no_longer
  is_sound owes ./src/history.History
  loose_choice owes ./src/history.History
  search owes ./src/history.History
  shorter
  shorter_if_swapped owes ./src/history.History owes ./src/shortest.shorter_if_swapped()
  shortest owes ./src/history.History
  shortest_corner owes ./src/history.History
  shortest_tip owes ./src/history.History
  swapped
  tip_on
./src/stream
  (its check supposed facts of unnamed instances)
  Reading.after_form
  Reading.after_label
  Reading.count
  Reading.has_form
  Reading.has_label
  Reading.has_sound_table
  Reading.in_group
  Reading.is_reached
  Reading.is_stuck
  Reading.next
  Reading.open_group
  Reading.rows
  after_header
  aligned_form
  aligned_form_holds_the_same
  are_alike
  before_form
  codes_are_alike
  covered_by
  cut_stream_is_truncated
  damage_in
  end_is_reached
  groups_are_sound
  header_in
  header_is_kept
  in_group_is_local
  is_aligned
  is_table_for
  is_whole_table
  is_zero_from
  label_is_kept
  label_keeps_table
  label_of
  more_bytes_only_add
  moves_on
  needs_bits
  one_group
  open_group_in
  open_group_is_next_row
  padded_size
  place_is_kept
  place_is_local
  plain_stream_is_one_group
  problem_in
  read_up_to
  reading_grows
  reading_is_alike
  reading_is_local
  rows_in
  stays_in_order
  stays_inside
  stays_one_group
  stays_stopped
  stopped_at_count
  stops_at
  table_stays_sound
  takes_fewest_bits
  triangles_in
./src/surface
  (its check supposed facts of unnamed instances)
  Surface.across
  Surface.after
  Surface.corner_meaning
  Surface.edges_after
  Surface.left_of
  Surface.meaning
  Surface.recent_vertex
  Surface.right_of
  Surface.tip_meaning
  Surface.used_count
  fan
  fan_with
./triangles
  (its check supposed facts of unnamed instances)
  Encoded.expected owes ./src/renumbering.Renumbering
  Encoded.gives_back owes ./src/renumbering.Renumbering
  Unencodable.name#cells
  Unencodable.text#meets#Shown
  Unencodable.word_#cells
  WrongGroupCount.text#meets#Shown
  check_mesh
  decode owes ./src/decoder.Body owes ./src/decoder.Body.read() owes ./src/decoder.Body.read_label() owes ./src/decoder.Body.read_triangles() owes ./src/decoder.Decoder owes ./src/decoder.Reader owes ./src/decoder.Reader.advance() owes ./src/history.History owes ./src/history.History.push_vertex() owes ./src/history.History.record()
  decode never panics owes ./src/decoder.Body owes ./src/decoder.Body.read() owes ./src/decoder.Body.read_label() owes ./src/decoder.Body.read_triangles() owes ./src/decoder.Decoder owes ./src/decoder.Reader owes ./src/decoder.Reader.advance() owes ./src/history.History owes ./src/history.History.push_vertex() owes ./src/history.History.record()
  decode_grouped owes ./src/decoder.Body owes ./src/decoder.Body.read() owes ./src/decoder.Body.read_label() owes ./src/decoder.Body.read_triangles() owes ./src/decoder.Decoder owes ./src/decoder.Reader owes ./src/decoder.Reader.advance() owes ./src/history.History owes ./src/history.History.push_vertex() owes ./src/history.History.record()
  decode_grouped never panics owes ./src/decoder.Body owes ./src/decoder.Body.read() owes ./src/decoder.Body.read_label() owes ./src/decoder.Body.read_triangles() owes ./src/decoder.Decoder owes ./src/decoder.Reader owes ./src/decoder.Reader.advance() owes ./src/history.History owes ./src/history.History.push_vertex() owes ./src/history.History.record()
  encode owes ./src/alignment.align() owes ./src/bits.Writer owes ./src/bits.Writer.put() owes ./src/decoder.Body owes ./src/decoder.Body.read() owes ./src/decoder.Body.read_label() owes ./src/decoder.Body.read_triangles() owes ./src/decoder.Decoder owes ./src/decoder.Reader owes ./src/decoder.Reader.advance() owes ./src/encoder.Encoder.finish() owes ./src/encoder.Encoder.new() owes ./src/encoder.Encoder.write_label() owes ./src/encoder.Encoder.write_triangles() owes ./src/encoder.write_grouped_stream() owes ./src/encoder.write_stream() owes ./src/header.write() owes ./src/history.History owes ./src/history.History.push_vertex() owes ./src/history.History.record() owes ./src/neighbors.Spokes.new() owes ./src/neighbors.find_twins() owes ./src/ordering.Trail.next_entry() owes ./src/ordering.Walk.cover_patch() owes ./src/ordering.walk_order() owes ./src/ordering.walk_surface() owes ./src/patches.cut_into_patches() owes ./src/patches.find_patches() owes ./src/patches.has_long_laps() owes ./src/renumbering.Numbering owes ./src/renumbering.Numbering.add() owes ./src/renumbering.Numbering.swap_last_two() owes ./src/renumbering.Renumbering owes ./src/renumbering.number() owes ./src/shortest.shorter_if_swapped() owes room for claim 1896761311173154248 owes room for claim 2496319885643728215 owes room for claim 2936992705189065184 owes room for claim 4072105487880910330
  encode never panics owes ./src/alignment.align() owes ./src/bits.Writer owes ./src/bits.Writer.put() owes ./src/decoder.Body owes ./src/decoder.Body.read() owes ./src/decoder.Body.read_label() owes ./src/decoder.Body.read_triangles() owes ./src/decoder.Decoder owes ./src/decoder.Reader owes ./src/decoder.Reader.advance() owes ./src/encoder.Encoder.finish() owes ./src/encoder.Encoder.new() owes ./src/encoder.Encoder.write_label() owes ./src/encoder.Encoder.write_triangles() owes ./src/encoder.write_grouped_stream() owes ./src/encoder.write_stream() owes ./src/header.write() owes ./src/history.History owes ./src/history.History.push_vertex() owes ./src/history.History.record() owes ./src/neighbors.Spokes.new() owes ./src/neighbors.find_twins() owes ./src/ordering.Trail.next_entry() owes ./src/ordering.Walk.cover_patch() owes ./src/ordering.walk_order() owes ./src/ordering.walk_surface() owes ./src/patches.cut_into_patches() owes ./src/patches.find_patches() owes ./src/patches.has_long_laps() owes ./src/renumbering.Numbering owes ./src/renumbering.Numbering.add() owes ./src/renumbering.Numbering.swap_last_two() owes ./src/renumbering.Renumbering owes ./src/renumbering.number() owes ./src/shortest.shorter_if_swapped() owes room for claim 1896761311173154248 owes room for claim 2496319885643728215 owes room for claim 2936992705189065184 owes room for claim 4072105487880910330
  encode.aligned#default
  encode_grouped owes ./src/alignment.align() owes ./src/bits.Writer owes ./src/bits.Writer.put() owes ./src/decoder.Body owes ./src/decoder.Body.read() owes ./src/decoder.Body.read_label() owes ./src/decoder.Body.read_triangles() owes ./src/decoder.Decoder owes ./src/decoder.Reader owes ./src/decoder.Reader.advance() owes ./src/encoder.Encoder.finish() owes ./src/encoder.Encoder.new() owes ./src/encoder.Encoder.write_label() owes ./src/encoder.Encoder.write_triangles() owes ./src/encoder.write_grouped_stream() owes ./src/encoder.write_stream() owes ./src/group_order.group_order() owes ./src/group_order.label_runs() owes ./src/group_order.walk_group() owes ./src/header.write() owes ./src/history.History owes ./src/history.History.push_vertex() owes ./src/history.History.record() owes ./src/neighbors.Spokes.new() owes ./src/neighbors.find_twins() owes ./src/ordering.Trail.next_entry() owes ./src/ordering.Walk.cover_patch() owes ./src/ordering.walk_order() owes ./src/ordering.walk_surface() owes ./src/patches.cut_into_patches() owes ./src/patches.find_patches() owes ./src/patches.has_long_laps() owes ./src/renumbering.Numbering owes ./src/renumbering.Numbering.add() owes ./src/renumbering.Numbering.swap_last_two() owes ./src/renumbering.Renumbering owes ./src/renumbering.number() owes ./src/shortest.shorter_if_swapped() owes room for claim 2195909516214448103 owes room for claim 2388232897054461159 owes room for claim 4039512668948237754
  encode_grouped never panics owes ./src/alignment.align() owes ./src/bits.Writer owes ./src/bits.Writer.put() owes ./src/decoder.Body owes ./src/decoder.Body.read() owes ./src/decoder.Body.read_label() owes ./src/decoder.Body.read_triangles() owes ./src/decoder.Decoder owes ./src/decoder.Reader owes ./src/decoder.Reader.advance() owes ./src/encoder.Encoder.finish() owes ./src/encoder.Encoder.new() owes ./src/encoder.Encoder.write_label() owes ./src/encoder.Encoder.write_triangles() owes ./src/encoder.write_grouped_stream() owes ./src/encoder.write_stream() owes ./src/group_order.group_order() owes ./src/group_order.label_runs() owes ./src/group_order.walk_group() owes ./src/header.write() owes ./src/history.History owes ./src/history.History.push_vertex() owes ./src/history.History.record() owes ./src/neighbors.Spokes.new() owes ./src/neighbors.find_twins() owes ./src/ordering.Trail.next_entry() owes ./src/ordering.Walk.cover_patch() owes ./src/ordering.walk_order() owes ./src/ordering.walk_surface() owes ./src/patches.cut_into_patches() owes ./src/patches.find_patches() owes ./src/patches.has_long_laps() owes ./src/renumbering.Numbering owes ./src/renumbering.Numbering.add() owes ./src/renumbering.Numbering.swap_last_two() owes ./src/renumbering.Renumbering owes ./src/renumbering.number() owes ./src/shortest.shorter_if_swapped() owes room for claim 2195909516214448103 owes room for claim 2388232897054461159 owes room for claim 4039512668948237754
  encode_grouped.aligned#default
  max_triangle_count
