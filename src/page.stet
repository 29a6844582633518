// What a page can hold.
import bytes { Bytes }
import ./queue { PageNumber, Queue }

pub type Page = header(Header) | queue(Queue) | free(next: PageNumber?)

pub Page is Bytes { is_saved = true }

// `generation` counts the checkpoints.
pub data Header { generation: Int, page_count: PageNumber, first_free: PageNumber? }

pub const header_page: PageNumber = 0
